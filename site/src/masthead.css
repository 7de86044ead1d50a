.masthead { display: flex; flex-wrap: wrap; align-items: center; gap: 4px 28px; padding-block: 8px; }
h1 { margin: 0 auto 0 0; color: var(--primary-text); font-size: 1.85rem; font-style: italic; }
dl { display: flex; gap: 26px; margin: 0; }
dt { color: var(--muted-foreground); font-size: 0.7rem; letter-spacing: 0.08em; text-transform: uppercase; }
dd { margin: 0; font-size: 1.15rem; font-weight: 700; line-height: 1.15; white-space: nowrap; }
.tools { display: flex; }

@media (max-width: 960px) {
  .masthead { column-gap: 0; }
  h1 { font-size: 1.3rem; }
  dl { order: 1; width: 100%; flex-wrap: wrap; gap: 2px 3.4vw; }
  dt { font-size: 0.62rem; letter-spacing: 0.03em; }
  dd { font-size: 0.95rem; }
}
