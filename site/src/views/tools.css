.tools { display: flex; flex-flow: row nowrap; align-items: center; gap: 0.1rem; margin: 0; padding: 0; border: 0 }
.coach { flex: 1; margin: 0; padding-inline: 0.25rem; color: var(--chalk); font-size: 0.9rem; line-height: 1.25 }

/* The coach keeps one height whatever he says, so that the desk doesn't jump under a finger. */
@media (max-width: 72rem), (max-height: 46rem) {
  .coach { align-content: center; height: 2.5em; font-size: 0.8rem }
}

@media (max-width: 32rem) {
  .coach { height: 3.75em }
}
