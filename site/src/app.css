/* The stage is as wide as it can be while the desk under it still fits in the window. */
.hall {
  --stage-width: max(min(36rem, var(--sideways-width)), calc((100dvh - 21.75rem) * 1.95));

  /* On a phone that's on its side, it leaves room for the status line. */
  --sideways-width: max(22rem, (100dvh - 8.5rem) * 1.95);
  max-width: calc(var(--stage-width) + 19.75rem);
  margin-inline: auto;
  padding: 0 1rem 1rem;
}

header { display: flex; align-items: center; gap: 0.5rem; min-height: 3.5rem }

h1 { margin: 0; font: italic 900 1.4rem var(--font-heading); letter-spacing: -0.02em; white-space: nowrap }
h1 span { color: #ff6fae }

main { display: grid; grid-template-columns: minmax(0, 1fr) 17rem; gap: 0.75rem }
.floor, aside { display: flex; flex-direction: column; gap: 0.5rem; min-width: 0 }

/* The stage and the desk set the height, and the cards shrink to fit it. */
aside { contain: size }

.desk-space { container: desk / inline-size }

.primer { padding: 0.75rem 0.25rem }

.drop { min-height: 3.25rem; font: italic 800 1.25rem var(--font-heading) }

@media (max-width: 54rem) {
  .hall { max-width: min(54rem, max(24rem, 150dvh), var(--sideways-width)); padding-inline: 0.5rem }
  header { gap: 0; min-height: 3.25rem }
  h1 { font-size: 0.95rem; line-height: 1 }
  h1 span { display: block }
  main { display: flex; flex-direction: column; gap: 0.5rem }
  .floor, aside { display: contents }
}
