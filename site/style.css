@import "stet/look";

/* Indigo and ink on warm paper, with vermilion kept for what's wrong. */
@palette { color: #2b4c9b; gray: warm }

:root {
  --radius: 8px;
  --font-size: 14px;
  --font-heading: "Iowan Old Style", "Hiragino Mincho ProN", "Yu Mincho", Georgia, serif;

  --background: var(--card);
  --desk: light-dark(#f5f1e8, #141311);
  --ink: light-dark(#2a2723, #e8e3d8);
  --floor: light-dark(#fbf5e4, #26231d);
  --floor-grid: light-dark(#eadfc3, #37332a);
  --floor-edge: light-dark(#b3a47f, #77705c);
  --work: light-dark(#2450b8, #8fb0ff);
  --repair: light-dark(#8a3f9e, #d9a0e8);
  --good: light-dark(#1d7346, #6ccb96);
  --caution: light-dark(#935f00, #e6b455);
  --bad: light-dark(#c0331a, #ff8f78);
}

body { font-variant-numeric: tabular-nums; }

@media screen {
  html, body { background: var(--desk); }
}

.masthead {
  display: flex;
  flex-wrap: wrap;
  align-items: center;
  gap: 0.25rem 1.25rem;
  padding: 0 1rem;
  border-bottom: 1px solid var(--border);
  background: var(--card);
}
.masthead h1 { display: flex; align-items: center; gap: 0.5rem; margin: 0; font-size: 1.15rem; }
.masthead h1 svg { color: var(--work); }

.masthead .tools { display: flex; align-items: center; }
.masthead .tools > :last-child { margin-inline-start: 0.4rem; }

/* The steps are numbered, since they're meant to be taken in order. */
.masthead [role="tablist"] { counter-reset: step; margin-inline-end: auto; border: 0; box-shadow: none; }
.masthead [role="tab"] { height: 3.25rem; }
.masthead [role="tab"]::before { counter-increment: step; content: counter(step) / ""; color: var(--muted-foreground); }

@media (max-width: 1220px) {
  .masthead { padding-top: 0.5rem; }
  .masthead h1 { flex: 1 0 50%; }
  .masthead [role="tablist"] { order: 1; flex: 1 0 50%; }
  .masthead [role="tab"] { height: 2.5rem; }
  .masthead .flag { order: 2; }
}

@media (max-width: 640px) {
  .masthead .tools { flex: 1 0 100%; margin-inline-start: -0.4rem; }
  .masthead .tools > :last-child { margin-inline-start: auto; }
  .masthead .flag { flex: 1 0 100%; justify-content: center; margin-block: 0.2rem 0.5rem; }
}

main { max-width: 96rem; margin-inline: auto; padding: 0.85rem 1rem 3rem; }
main > [role="tabpanel"] { margin: 0; padding: 0; }

/* Each of the editor's panels is a column of short groups. */
.editor-panel { display: grid; gap: 0.85rem; }
.editor-panel :is(h2, h3, p, ul) { margin: 0; }
.editor-panel h2 { font: 600 1.3rem var(--font-heading); }
.editor-panel h3, .editor-panel legend { font: 600 0.85rem var(--font-sans); }
.editor-panel :is(form, fieldset, section) { display: grid; gap: 0.5rem; min-width: 0; margin: 0; padding: 0; border: 0; }
.editor-panel label { gap: 0.15rem; font-size: 0.82rem; font-weight: 400; }
.editor-panel p { font-size: 0.85rem; }
.editor-panel :is(input, select) { min-width: 0; }
.pair { display: grid; grid-template-columns: 1fr 1fr; align-items: end; gap: 0.5rem; }
.problem { color: var(--bad); }
/* With its cut-outs, this form can be taller than the window. */
#floors .problem { position: sticky; bottom: 0; padding-block: 0.3rem; background: var(--card); }
.doubt { color: var(--caution); }

.plan { display: block; width: 100%; user-select: none; }

/* The tables sit on white sheets, and are denser than usual. */
main table { font-size: 0.82rem; }
main table .wraps { white-space: normal; }

@media (min-width: 761px), print {
  main table :is(td, th) { height: auto; padding-block: 0.3rem; }
}

@page { margin: 14mm; }

@media print {
  .masthead { display: none; }
  main { padding: 0; }
}
