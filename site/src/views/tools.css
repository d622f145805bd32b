.tools { container: tools / inline-size; display: flex; flex-flow: row wrap; align-items: center; gap: 0.1rem; margin: 0; padding: 0; border: 0 }
.status-line { flex: 1 0 100%; margin: 0; padding-inline: 0.25rem; color: var(--chalk); font-size: 0.9rem; line-height: 1.25 }
.switch { display: flex; align-items: center; gap: 0.4rem; margin: 0 auto 0 0; padding-inline: 0.25rem; font-size: 0.9rem; font-weight: 700 }
.tools :global(.price) { flex: 1 }

/* The status line keeps one height whatever it says, so that the desk doesn't jump under a finger. */
@container tools (max-width: 40rem) {
  .status-line { align-content: center; height: 2.5em; font-size: 0.8rem }
  .tools :global(.price) { flex-basis: 100%; order: 1 }
  button:not(.icon) { padding-inline: 0.25rem; font-size: 0.8rem }
}
