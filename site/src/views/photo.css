svg { display: block; width: 100%; aspect-ratio: 5 / 3; border-radius: 4px }

.sketch { background: #120a2b }
.sketch :global(.outline) { stroke-width: 7; opacity: 0.7 }
.sketch :global(.empty-ring) { fill: var(--chalk) }

.photo { background: radial-gradient(circle at 50% 55%, #8a2f9e, #2b1260 80%) }
.photo :global(.legs) { animation: none }
.miss { stroke-width: 6; stroke-dasharray: 2 13; stroke-linecap: round }

@media (prefers-reduced-motion: no-preference) {
  .photo { animation: develop 0.9s ease-out }
}

@keyframes develop {
  from { filter: brightness(3) saturate(0) }
}
