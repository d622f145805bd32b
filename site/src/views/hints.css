.hints { display: flex; flex-wrap: wrap; gap: 0.3rem 0.5rem }
button { padding-inline: 0.6rem; background: var(--panel); white-space: nowrap }
button:hover:enabled { background: var(--rule) }
button:first-child { flex: 1 }

.price { flex-basis: 100%; margin: 0; padding-inline: 0.25rem; color: var(--dim); font-size: 0.72rem; line-height: 1.25 }
