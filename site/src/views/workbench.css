.workbench {
  display: grid;
  grid-template: "panel board results" auto "schedule schedule schedule" auto / 18.5rem minmax(0, 1fr) 20.5rem;
  gap: 0.85rem;
}
.sheet { padding: 0.85rem 1rem; border: 1px solid var(--border); border-radius: var(--radius); background: var(--card); }

.board { grid-area: board; display: grid; gap: 0.5rem; align-content: start; }
.panel { grid-area: panel; display: grid; gap: 0.85rem; align-content: space-between; outline: none; }
.schedule { grid-area: schedule; display: grid; grid-template-columns: minmax(0, 1fr); gap: 0.6rem; }
.results { grid-area: results; display: grid; gap: 0.5rem; align-content: start; }

.toolbar { display: flex; flex-wrap: wrap; align-items: center; gap: 0.4rem; }

@media not (any-pointer: coarse) {
  .touch-only { display: none; }
}

@media (max-width: 1120px) {
  .workbench { grid-template: "panel board" "results results" "schedule schedule" / 17.5rem minmax(0, 1fr); }
}

@media (max-width: 760px) {
  .workbench { grid-template: "board" "panel" "results" "schedule" / minmax(0, 1fr); }
  .workbench[data-step="house"] { grid-template-areas: "panel" "board" "results" "schedule"; }
  .board { padding-inline: 0.5rem; }
}
