[data-tone] { --tone: var(--muted-foreground); }
[data-tone="good"] { --tone: var(--good); }
[data-tone="caution"] { --tone: var(--caution); }
[data-tone="bad"] { --tone: var(--bad); }

.verdict {
  display: grid;
  gap: 0.4rem;
  align-content: start;
  padding: 0.85rem 1rem;
  border: 1px solid color-mix(in srgb, var(--tone) 45%, transparent);
  border-radius: var(--radius);
  background: color-mix(in srgb, var(--tone) 7%, var(--card));
  font-size: 0.82rem;
  line-height: 1.4;
}
.verdict > * { margin: 0; }
.stage { font-size: 0.7rem; letter-spacing: 0.08em; text-transform: uppercase; color: var(--muted-foreground); }
h2 { display: flex; align-items: center; gap: 0.45rem; font-size: 1.3rem; line-height: 1.15; color: var(--tone); }
ul { display: grid; gap: 0.3rem; padding: 0; list-style: none; }
li { margin: 0; }

.flag {
  display: flex;
  align-items: center;
  gap: 0.35rem;
  margin: 0;
  padding: 0.25rem 0.7rem;
  border-radius: 1rem;
  background: color-mix(in srgb, var(--tone) 11%, var(--card));
  color: var(--tone);
  font-size: 0.8rem;
  font-weight: 600;
  white-space: nowrap;
}
