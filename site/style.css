@import "stet/look";

/* Indigo and ink on warm paper, with vermilion kept for what's wrong. */
@palette { color: #2b4c9b; gray: warm }

:root {
  --radius: 8px;
  --font-size: 14px;
  --font-heading: "Iowan Old Style", "Hiragino Mincho ProN", "Yu Mincho", Georgia, serif;

  --desk: light-dark(#f5f1e8, #141311);
  --ink: light-dark(#2a2723, #e8e3d8);
  --floor: light-dark(#fbf5e4, #26231d);
  --floor-grid: light-dark(#eadfc3, #37332a);
  --floor-edge: light-dark(#b3a47f, #77705c);
  --work: light-dark(#2450b8, #8fb0ff);
  --repair: light-dark(#8a3f9e, #d9a0e8);
  --good: light-dark(#1d7346, #6ccb96);
  --caution: light-dark(#935f00, #e6b455);
  --bad: light-dark(#c0331a, #ff8f78);
}

body { font-variant-numeric: tabular-nums; }

@media screen {
  body { background: var(--desk); }
}
