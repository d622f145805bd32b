.shots { display: grid; grid-auto-rows: minmax(0, 12.25rem); min-height: 0; gap: 0.5rem; margin: 0; padding: 0; list-style: none }

li { margin: 0 }

.shot { display: flex; flex-direction: column; align-items: stretch; gap: 0; width: 100%; height: 100%; padding: 0.4rem; opacity: 1; text-align: start; border-radius: 8px; background: var(--panel) }
.shot :global(svg) { flex: 1; min-height: 0; aspect-ratio: auto }
.shot[aria-pressed="true"] { outline: 3px solid #ff6fae }
.shot.taken { background: #fbf7ee; color: #22182f }

.caption { display: flex; align-items: center; gap: 0.4rem; padding-top: 0.35rem; line-height: 1.2 }
.order { flex: none; width: 1.35rem; border: 2px solid; border-radius: 50%; font-size: 0.75rem; line-height: calc(1.35rem - 4px); text-align: center }
.pose { font-weight: 700 }
.beat { flex: 1; color: inherit; opacity: 0.75; white-space: nowrap }
.score { font: italic 900 1rem var(--font-heading) }

@media (max-width: 54rem) {
  .shots { grid-auto-rows: 9rem; grid-template-columns: repeat(auto-fit, minmax(10.5rem, 1fr)) }
  .caption { gap: 0.25rem; font-size: 0.75rem }
  .score { font-size: 0.8rem }
  .taken .beat { display: none }
  .taken .pose { flex: 1 }
}
