.hints { display: flex; gap: 0.5rem }
button { padding-inline: 0.6rem; background: var(--panel); white-space: nowrap }
button:hover:enabled { background: var(--rule) }
button:first-child { flex: 1 }
