@import "stet/look";

@palette { color: #8a3b22; gray: warm }

:root {
  --font-sans: "Iowan Old Style", "Palatino Linotype", Palatino, Georgia, "Liberation Serif", serif;
  --font-heading: var(--font-sans);
  --font-size: 16px;
  --radius: 8px;
  --background: #f4ecd8;
  --card: #fffaf0;
  --muted: #efe5cd;
  --border: #dccdab;
  --ink: #33261a;
  --muted-foreground: #6a5942;
  --gain: #3d6524;
  --loss: #a3301c;
}

body { background: var(--background); color: var(--ink); }

.game { max-width: 1400px; margin-inline: auto; padding: 0 20px 40px; }

.masthead { display: flex; flex-wrap: wrap; align-items: center; gap: 6px 24px; padding-block: 10px; }
.masthead h1 { font-size: 1.75rem; font-style: italic; color: var(--primary); }

.scene { display: block; width: 100%; height: clamp(165px, 20vw, 290px); border-radius: 12px; }
.sliding { transition: transform 1.4s ease-in-out; }

@media (prefers-reduced-motion: reduce) {
  .game * { transition: none !important; }
}
