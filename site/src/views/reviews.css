.paper {
  --record-size: 4.5rem;
  width: min(46rem, 100vw - 1.5rem);
  max-width: none;
  padding-bottom: 0;
  border: 0;
  border-radius: 4px;
  background: #fbf7ee;
  color: #22182f;
}

.masthead {
  margin: 0;
  padding-bottom: 0.35rem;
  border-bottom: 4px double;
  color: #c9166f;
  font: 900 1.3rem Georgia, serif;
  letter-spacing: 0.12em;
  text-align: center;
  text-transform: uppercase;
}

.lead { display: flex; align-items: center; gap: 0.75rem; margin: 0.75rem 0 }
hgroup { flex: 1 }
h2 { margin: 0; font: 900 clamp(1.15rem, 4vw, 1.9rem) / 1.1 Georgia, serif }
.verdict { margin: 0.3rem 0 0; color: #574b69 }
.unaided { margin: 0.15rem 0 0; color: #c9166f; font-weight: 700 }
.total { margin: 0; font: italic 900 clamp(1.6rem, 6vw, 2.75rem) var(--font-heading) }

.spread { display: grid; grid-template-columns: repeat(auto-fit, minmax(12rem, 1fr)); gap: 0.75rem; margin: 0 }
.spread.pairs { grid-template-columns: 1fr 1fr }
figure { margin: 0 }
figcaption { margin-top: 0.3rem; color: inherit; font: 0.85rem / 1.3 Georgia, serif }
figure :global(svg) { max-height: 46dvh }
.pairs :global(svg) { max-height: 23dvh }

/* The buttons stay in sight, or else focusing one would scroll a long paper past its headline. */
footer { position: sticky; bottom: 0; display: flex; justify-content: end; gap: 0.5rem; margin: 0; padding-block: 0.9rem; background: inherit }
footer button:not(.primary) { background: #e9e1d2; color: inherit }

@media (max-width: 40rem) {
  .paper { --record-size: 2.5rem }
  figure:not(:only-child) :global(svg) { max-height: 18dvh }
}

@media (prefers-reduced-motion: no-preference) {
  .paper { animation: hot-off-the-press 0.45s ease-out }
}

@keyframes hot-off-the-press {
  from { transform: rotate(-14deg) scale(0.6); opacity: 0 }
}
