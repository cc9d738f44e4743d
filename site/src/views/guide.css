.walls { max-height: 19rem; padding: 0; overflow-y: auto; list-style: none; }
.walls li { margin: 0; border-top: 1px solid var(--border); }
.walls button {
  display: grid;
  grid-template-columns: 2.6rem 1fr;
  width: 100%;
  padding: 0.35rem 0.2rem;
  font-size: 0.8rem;
  line-height: 1.35;
  text-align: start;
}
.walls button:hover { background: var(--muted); }
.walls span { color: var(--muted-foreground); }
