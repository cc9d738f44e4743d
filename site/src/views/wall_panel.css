header { display: flex; justify-content: space-between; align-items: start; }
hgroup p { font-size: 0.8rem; }

.segmented { display: flex; width: 100%; }
.segmented button { flex: 1 1 auto; padding-inline: 0.3rem; font-size: 0.82rem; }

.worth { padding: 0.5rem 0.7rem; border-radius: var(--radius); background: var(--desk); }
.worth .amount { font-size: 1.15rem; }
.worth small { color: var(--muted-foreground); }
.worth .working { font-size: 0.76rem; line-height: 1.35; color: var(--muted-foreground); }

.commands { display: grid; grid-auto-flow: column; grid-auto-columns: 1fr; gap: 0.5rem; }
