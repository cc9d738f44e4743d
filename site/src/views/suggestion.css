.suggestion {
  display: grid;
  grid-template-columns: auto 1fr auto;
  align-items: center;
  gap: 0.6rem;
  padding: 0.55rem 0.7rem;
  border-radius: var(--radius);
  background: color-mix(in srgb, var(--work) 8%, var(--card));
  color: var(--work);
}
p { margin: 0; font-size: 0.82rem; line-height: 1.4; color: var(--foreground); }
