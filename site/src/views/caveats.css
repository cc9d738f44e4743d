.doubts { display: grid; gap: 0.4rem; font-size: 0.82rem; line-height: 1.4; color: var(--foreground); }
.doubts > * { margin: 0; }
ul { display: grid; gap: 0.3rem; padding: 0; list-style: none; }
li { margin: 0; }
.caveat { margin: 0; color: var(--muted-foreground); }
