@media screen {
  .screen { display: grid; grid-template-columns: 18.5rem minmax(0, 64rem); justify-content: center; align-items: start; gap: 0.85rem; }
  .details { padding: 0.85rem 1rem; border: 1px solid var(--border); border-radius: var(--radius); background: var(--card); }
}

@media screen and (max-width: 1000px) {
  .screen { grid-template-columns: minmax(0, 1fr); }
}

@media print {
  .details { display: none; }
}
