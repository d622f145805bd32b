.tools { display: flex; flex-flow: row nowrap; align-items: center; gap: 0.1rem; margin: 0; padding: 0; border: 0 }
.coach { flex: 1; margin: 0; padding-inline: 0.25rem; color: var(--chalk); font-size: 0.9rem; line-height: 1.25 }
