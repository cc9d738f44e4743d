text { font-size: 15px; dominant-baseline: central; fill: var(--muted-foreground); }

.floor { fill: var(--floor); stroke: var(--floor-edge); stroke-width: 1.5; }
.other-floor { fill: none; stroke: var(--floor-edge); stroke-width: 1.5; stroke-dasharray: 9 4 2 4; }
.grid line { stroke: var(--floor-grid); }
.ruler line { stroke: var(--floor-edge); }
.ruler text { font-size: 14px; }
.compass path { fill: var(--muted-foreground); }

.wall { color: var(--ink); }
.wall[data-look="unseen"] { color: var(--caution); }
.wall[data-look="repaired"] { color: var(--repair); }
.wall[data-look="rebuilt"] { color: var(--work); }
.wall[data-look="removed"] { color: var(--muted-foreground); }
.wall .body { stroke: currentColor; }
.wall[data-look="unseen"] .body { stroke-dasharray: 6 4; stroke-width: 6; }
.wall[data-look="removed"] .body { stroke-dasharray: 2 4; stroke-width: 4; }
.wall text { fill: currentColor; font-weight: 600; }
.wall .halo { stroke: transparent; stroke-width: 24; stroke-linecap: round; }
.wall[role="button"] { cursor: pointer; outline: none; }
.wall[role="button"]:hover .halo { stroke: color-mix(in srgb, currentColor 12%, transparent); }
.wall[role="button"]:is([aria-pressed="true"], :focus-visible) .halo { stroke: color-mix(in srgb, currentColor 28%, transparent); }

.join { fill: var(--card); stroke: var(--ink); stroke-width: 1.5; pointer-events: none; }

.centers { pointer-events: none; }
.zone { fill: var(--good); fill-opacity: 0.14; stroke: var(--good); stroke-dasharray: 4 3; }
.offset { stroke: var(--good); stroke-width: 2.5; }
.weight circle { fill: var(--card); stroke: var(--ink); stroke-width: 1.5; }
.weight path { fill: var(--ink); }
.stiffness path { fill: var(--good); stroke: var(--card); stroke-width: 1.5; }
.unconfirmed:not(.over) .offset { stroke: var(--caution); }
.unconfirmed:not(.over) .stiffness path { fill: var(--caution); }
.over .offset { stroke: var(--bad); }
.over .stiffness path { fill: var(--bad); }

.legend {
  display: flex;
  flex-wrap: wrap;
  justify-content: center;
  gap: 0.25rem 1rem;
  margin: 0;
  padding: 0;
  list-style: none;
  font-size: 0.78rem;
  color: var(--muted-foreground);
}
.legend li { display: flex; align-items: center; gap: 0.35rem; margin: 0; }
.legend svg { width: 1.1rem; height: 1.1rem; }
.legend .stiffness path { fill: var(--muted-foreground); }

@media screen and (max-width: 600px) {
  text, .ruler text { font-size: 18px; }
}
