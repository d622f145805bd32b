.stage {
  position: relative;
  overflow: hidden;
  border-radius: var(--radius);
  container-type: inline-size;
  user-select: none;
}

svg { display: block; width: 100%; touch-action: none }
svg:not(.playing, .holding) :global(.rider) { cursor: grab }
.holding { cursor: grabbing }
.locked { pointer-events: none }

.count-in {
  position: absolute;
  inset: 20% 12% auto auto;
  margin: 0;
  font: italic 900 16cqw / 1 var(--font-heading);
  color: white;
  text-shadow: 0 0 3cqw var(--primary);
  pointer-events: none;
}

.rigging .waiting { opacity: 0.68 }
.trail { fill: none; stroke-width: 46; stroke-linecap: round; stroke-linejoin: round; opacity: 0.2 }
.next-pose { opacity: 0.8 }

/* Flashes are always more than a second apart, and are left out for anyone who asks for less motion. */
.camera-flash { position: absolute; inset: 0; background: white; opacity: 0; pointer-events: none }

@media (prefers-reduced-motion: no-preference) {
  .camera-flash { animation: flash 0.45s ease-out }
  .next-pose { animation: appear 0.6s }
}

@keyframes flash {
  from { opacity: 0.65 }
}

@keyframes appear {
  from { opacity: 0 }
}

/* On a phone, the stage stays in sight while the controls scroll under it. */
@media (max-width: 54rem) and (orientation: portrait) {
  .stage { position: sticky; top: 0; z-index: 1; margin-inline: -0.5rem; border-radius: 0 }
}
