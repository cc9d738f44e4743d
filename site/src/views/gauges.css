.cards { display: grid; grid-template-columns: repeat(auto-fit, minmax(max(17rem, 40%), 1fr)); gap: 0.5rem; }

.check {
  display: grid;
  gap: 0.15rem;
  padding: 0.55rem 0.85rem;
  border: 1px solid var(--border);
  border-radius: var(--radius);
  background: var(--card);
}
h3 { display: flex; justify-content: space-between; align-items: center; margin: 0; font: 600 0.85rem var(--font-sans); }

.gauge {
  --tone: var(--good);
  display: grid;
  grid-template-columns: 3.2rem 1fr minmax(5.8rem, auto) 1rem;
  align-items: center;
  gap: 0.4rem;
  font-size: 0.8rem;
}
.gauge.unconfirmed { --tone: var(--caution); }
.gauge.failing { --tone: var(--bad); }
.gauge b, .gauge [role="img"] { color: var(--tone); }
.gauge [role="img"] { display: flex; }
.figure { text-align: end; white-space: nowrap; }
.figure small { color: var(--muted-foreground); }

.bar { position: relative; height: 6px; border-radius: 3px; background: var(--muted); }
.fill { display: block; height: 100%; border-radius: inherit; background: var(--tone); transition: width 200ms; }
.mark { position: absolute; top: -3px; width: 2px; height: 12px; background: var(--ink); }

.forces { margin: 0; font-size: 0.74rem; color: var(--muted-foreground); }
