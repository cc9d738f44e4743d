header { display: flex; flex-wrap: wrap; justify-content: space-between; align-items: center; gap: 0.5rem; }
h2 { margin: 0; font: 600 1.3rem var(--font-heading); }
