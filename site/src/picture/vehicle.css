.ghost-car { fill: var(--ghost); fill-opacity: 0.25; stroke: var(--ghost); stroke-width: 0.2; opacity: 0.8 }
.ghost-beam { fill: none; stroke: var(--ghost); stroke-width: 0.2; stroke-dasharray: 0.9 0.9; opacity: 0.6 }
