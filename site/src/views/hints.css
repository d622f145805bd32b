/* The warning's row stays when it goes, so that the second hint is where the first one was. */
.hints { display: grid; grid-template: auto minmax(1.8rem, auto) / 1fr auto; gap: 0.3rem 0.5rem }
button { padding-inline: 0.6rem; background: var(--panel); white-space: nowrap }
button:hover:enabled { background: var(--rule) }

.price { grid-column: 1 / -1; margin: 0; padding-inline: 0.25rem; color: var(--dim); font-size: 0.72rem; line-height: 1.25 }
