@import "stet/look";

@palette { color: #8a3b22; gray: warm }

:root {
  --font-sans: "Iowan Old Style", "Palatino Linotype", Palatino, Georgia, "Liberation Serif", serif;
  --font-heading: var(--font-sans);
  --font-size: 16px;
  --radius: 8px;
  --background: light-dark(#f5eedc, #1c1712);
  --card: light-dark(#fffaf0, #251e17);
  --popover: light-dark(#fffaf0, #251e17);
  --muted: light-dark(#f2e8d0, #2e251b);
  --secondary: light-dark(#f4e7c8, #33291e);
  --accent: light-dark(#f4e7c8, #33291e);
  --border: light-dark(#dccdab, #493c2d);
  --input: light-dark(#857457, #94846a);
  --foreground: light-dark(#33261a, #f1e7d2);
  --muted-foreground: light-dark(#6a5942, #bfae92);
  --gain: light-dark(#3d6524, #9cc774);
  --inn: light-dark(#27588f, #7fb0e6);
  --loss: light-dark(#a3301c, #f2937c);
}

.game { max-width: 1400px; margin-inline: auto; padding: 0 20px 40px; }

.scene { display: block; width: 100%; height: clamp(144px, 20vw, 290px); border-radius: 12px; }
.sliding { transition: transform 1.4s ease-in-out; }

.board { display: grid; grid-template-columns: minmax(0, 9fr) minmax(0, 11fr); gap: 14px; margin-block: 10px 18px; }
.decisions { display: grid; padding: 14px 18px; border: 1px solid var(--border); border-radius: 12px; background: var(--card); outline: none; }

.books { padding-inline: 18px; }
.book { max-height: 70vh; white-space: nowrap; }
.close-ruled :is(th, td, button) { font-size: 14px; }
.close-ruled :is(th, td):not(:first-child) { padding-inline: 4px; }
.close-ruled td button { width: 100%; padding-inline: 0; }
.close-ruled .gauge { height: 5px; margin-block: 2px; }
.caption { display: flex; align-items: center; justify-content: space-between; gap: 12px; min-height: 48px; padding-block: 6px; }
.caption p { margin: 0; color: var(--muted-foreground); }

.panel { display: flex; flex-direction: column; gap: 10px; min-width: 0; line-height: 1.35; }
.panel :is(p, h2, h3, dl, dd) { margin: 0; }
.panel h2 { font-size: 1.4rem; }

/* A choice is a card. If it's a label, the card stands in for its radio button. */
.choices { display: grid; grid-auto-flow: column; grid-auto-columns: minmax(0, 1fr); gap: 8px; }
.choice { position: relative; display: grid; gap: 1px; align-content: start; padding: 8px 10px; border: 1px solid var(--border); border-radius: var(--radius); line-height: 1.25; }
.choice small { color: var(--muted-foreground); font-size: 0.87rem; }
.choice > [type="radio"] { position: absolute; opacity: 0; pointer-events: none; }
label.choice { width: auto; cursor: pointer; }
label.choice:hover { background: var(--muted); }
.choice:has(:checked) { border-color: var(--primary); background: light-dark(#fbeedb, #40291c); box-shadow: 0 0 0 1px var(--primary); }
.choice:has([type="radio"]:focus-visible) { outline: 2px solid var(--primary); outline-offset: 3px; }

/* A goose's tarred feet would be lost against a dark card. */
.portrait { border-radius: var(--radius); background: light-dark(transparent, #8ba55a); }

.turnpike { --surface: #7d7873; }
.lane { --surface: #8a5a2f; }
.stubble { --surface: #cf9f2b; }

.heart-bare { --heart: #cdbba0; }
.heart-thin { --heart: #e6d8a8; }
.heart-fair { --heart: #efcf6a; }
.heart-good { --heart: #c9cc5c; }
.heart-rich { --heart: #94bb55; }

.gain, .choice .gain { color: var(--gain); }
.loss, .choice .loss { color: var(--loss); }

@media (max-width: 960px) {
  .game { padding-inline: 10px; }
  .board { grid-template-columns: minmax(0, 1fr); }
  .decisions { padding: 12px; }
  .books { padding-inline: 4px; }
}

@media (max-width: 520px) {
  .choices { gap: 6px; }
  .choice { padding-inline: 7px; }
  .choice small { font-size: 0.8rem; }
}

@media (prefers-reduced-motion: reduce) {
  .game * { transition: none !important; }
}
