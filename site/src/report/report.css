.paper { display: grid; grid-template-columns: minmax(0, 1fr); gap: 1.5rem; font-size: 0.88rem; }
.paper > section, .sides > section { margin: 0; }
.paper :global(h3) { margin: 0 0 0.4rem; font: 600 1.1rem var(--font-heading); break-after: avoid; }

header { padding-bottom: 1rem; border-bottom: 2px solid var(--ink); }
.kicker { margin: 0; font-size: 0.72rem; letter-spacing: 0.08em; text-transform: uppercase; color: var(--muted-foreground); }
h2 { margin: 0.2rem 0 0.8rem; font: 600 2rem/1.15 var(--font-heading); overflow-wrap: anywhere; }
dl { display: grid; grid-template-columns: repeat(auto-fill, minmax(13rem, 1fr)); gap: 0.5rem 1rem; margin: 0; }
dl > div { display: block; }
dt { font-size: 0.74rem; color: var(--muted-foreground); }
dd { margin: 0; overflow-wrap: anywhere; }

.sides { display: grid; grid-template-columns: repeat(2, minmax(0, 1fr)); gap: 0.75rem 1rem; }
.sides :is(p, ul) { margin: 0 0 0.3rem; }
.sides ul { padding-inline-start: 1.1rem; }
.sides li { margin: 0; }
.notes { white-space: pre-wrap; overflow-wrap: anywhere; }
.note { margin: 0.4rem 0 0; font-size: 0.76rem; line-height: 1.4; color: var(--muted-foreground); }

figure { margin: 0; }
figcaption { font-size: 0.8rem; font-weight: 600; color: var(--foreground); }
figure :global(.plan text) { font-size: 18px; }

.signatures { display: grid; grid-template-columns: 3fr 2fr 2fr 5rem; border: 1px solid var(--ink); }
.signatures span { height: 5rem; padding: 0.2rem 0.4rem; font-size: 0.72rem; color: var(--muted-foreground); }
.signatures span + span { border-inline-start: 1px solid var(--ink); }

@media screen {
  .paper { padding: clamp(1rem, 3.5vw, 2.75rem); border: 1px solid var(--border); border-radius: var(--radius); background: var(--card); }

  /* The schedule is set nearly as tightly as in print. Where that isn't enough, it scrolls. */
  .long :global(table :is(th, td)) { font-size: 0.76rem; }
  .long :global(table tr > :not(:first-child)) { padding-inline-start: 0.3rem; }
  .long :global(table tr > :not(:last-child)) { padding-inline-end: 0.3rem; }
  .long :global(th), .long :global(th *) { white-space: normal; }
  .long :global(td.wraps) { min-width: 9.75rem; }
}

@media screen and (max-width: 760px) {
  .sides { grid-template-columns: minmax(0, 1fr); }
}

@media print {
  .paper { display: block; print-color-adjust: exact; }
  .paper > * + *, .paper > section { margin-top: 1.1rem; }
  .paper > :not(.long) { break-inside: avoid; }
  .paper :global(table :is(th, td)) { padding-inline: 0.3rem; font-size: 0.68rem; }
  .paper :global(td:not(.wraps)) { white-space: nowrap; }
  .paper :global(th), .paper :global(th *) { white-space: normal; }
}
