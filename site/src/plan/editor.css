.plan { cursor: crosshair; overflow: visible; }
.plan.takes-touch { touch-action: none; }

.grip { cursor: move; }
.grip circle { fill: var(--card); stroke: var(--ink); stroke-width: 1.5; }
.grip path { fill: none; stroke: var(--ink); stroke-width: 1.2; }

.ghost-wall, .ghost-cut-out { color: var(--work); pointer-events: none; }
.ghost-wall.refused, .ghost-cut-out.refused { color: var(--bad); }
.ghost-wall line { stroke: currentColor; stroke-opacity: 0.3; stroke-width: 22; }
.ghost-cut-out rect { fill: currentColor; fill-opacity: 0.12; stroke: currentColor; stroke-dasharray: 6 4; }
.ghost-wall text, .ghost-cut-out text { fill: currentColor; font-size: 16px; font-weight: 600; }
