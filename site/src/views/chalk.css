.chalk, .arc { pointer-events: none }

.faint { opacity: 0.15 }
.faded { opacity: 0.25 }

.outline { fill: none; stroke: var(--chalk); stroke-width: 3; stroke-linejoin: round; opacity: 0.4 }

text { font: 800 26px var(--font-heading); text-anchor: middle; dominant-baseline: central }

.ring circle, .empty-ring { fill: #150b33d0; stroke: var(--chalk); stroke-width: 4 }
.ring circle { transition: fill 0.15s }
.ring.filled circle { fill: var(--singer); filter: drop-shadow(0 0 10px var(--singer)) }
.halo { fill: none; stroke-width: 9; stroke-dasharray: 20 9.06 }

/* A number is edged in its own ring's color, since it may lie over another ring. */
.number { fill: var(--chalk); stroke: var(--night); stroke-width: 6; stroke-linejoin: round; paint-order: stroke }
.number.lit { fill: var(--night); stroke: var(--singer) }

.dot circle { stroke: var(--night); stroke-width: 3 }
.dot text { fill: var(--night); font-size: 23px }

.arc { fill: none; stroke-linecap: round }
.reach { stroke-width: 3; stroke-dasharray: 1 12; opacity: 0.8 }
.sweep { stroke-width: 7; opacity: 0.55 }
