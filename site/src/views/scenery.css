.heart { opacity: 0.09 }
.beam { opacity: 0.35 }
.lamp { fill: #ffd9f0 }
.edge { stroke: #ffb3de; stroke-width: 3 }
.truss { fill: none; stroke: #594b86; stroke-width: 5; stroke-linejoin: round }
.hook { fill: #0e0827; stroke-width: 5 }
.crowd { fill: #0b0620 }
.arm { stroke: #0b0620; stroke-width: 11; stroke-linecap: round }
.glowstick { stroke-width: 6; stroke-linecap: round }

@media (prefers-reduced-motion: no-preference) {
  .beam { animation: sweep 5s ease-in-out infinite alternate }
  .cheering .fans { animation: bounce 0.25s ease-in-out infinite alternate }
}

@keyframes sweep {
  from { transform: rotate(-22deg) }
  to { transform: rotate(22deg) }
}

@keyframes bounce {
  to { transform: translateY(-9px) }
}
