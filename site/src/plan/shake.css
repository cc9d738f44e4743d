.buttons { display: flex; align-items: center; gap: 0.3rem; margin-inline-start: auto; font-size: 0.85rem; }

.ceiling { fill: var(--work); fill-opacity: 0.07; stroke: var(--work); stroke-width: 1.5; }

.shaking { animation: shake 1s ease-in-out 3; }

@keyframes shake {
  25% { transform: translate(var(--east), var(--south)) rotate(var(--twist)); }
  75% { transform: translate(calc(-1 * var(--east)), calc(-1 * var(--south))) rotate(calc(-1 * var(--twist))); }
}

@media (prefers-reduced-motion: reduce) {
  .shaking { animation: none; transform: translate(var(--east), var(--south)) rotate(var(--twist)); }
}
