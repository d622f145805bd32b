.stage {
  position: relative;
  overflow: hidden;
  border-radius: var(--radius);
  container-type: inline-size;
  user-select: none;
}

svg { display: block; width: 100%; touch-action: none }
svg:not(.locked, .holding) :global(.rider) { cursor: grab }
.holding { cursor: grabbing }

.count-in {
  position: absolute;
  inset: 20% 12% auto auto;
  margin: 0;
  font: italic 900 16cqw / 1 var(--font-heading);
  color: white;
  text-shadow: 0 0 3cqw var(--primary);
  pointer-events: none;
}
