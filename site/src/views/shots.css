.shots { display: grid; gap: 0.5rem; margin: 0; padding: 0; list-style: none }

li { margin: 0 }

.shot { display: block; width: 100%; padding: 0.4rem; opacity: 1; text-align: start; border-radius: 8px; background: var(--panel) }
.shot[aria-pressed="true"] { outline: 3px solid #ff6fae }
.shot.taken { background: #fbf7ee; color: #22182f }

.caption { display: flex; align-items: center; gap: 0.4rem; padding-top: 0.35rem; line-height: 1.2 }
.order { flex: none; width: 1.35rem; border: 2px solid; border-radius: 50%; font-size: 0.75rem; line-height: 1.1rem; text-align: center }
.pose { font-weight: 700 }
.beat { flex: 1; color: inherit; opacity: 0.75; white-space: nowrap }
.score { font: italic 900 1rem var(--font-heading) }
