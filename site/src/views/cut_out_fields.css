.cut-out-fields { display: grid; gap: 0.2rem; padding-inline-start: 0.6rem; border-inline-start: 2px solid var(--floor-edge); }
header { display: flex; justify-content: space-between; align-items: center; font-size: 0.82rem; }
