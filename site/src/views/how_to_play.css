.steps { display: grid; gap: 0.6rem; margin: 0; padding-inline-start: 1.5rem; color: var(--dim); line-height: 1.4 }
.steps li { margin: 0 }
.steps li::marker { color: #ff6fae; font: italic 900 1rem var(--font-heading) }
.steps b { color: var(--chalk) }

.how-to-play { width: min(48rem, 100vw - 1.5rem); max-width: none }
header { display: flex; align-items: center; justify-content: space-between }
h2, h3 { margin: 0; font-family: var(--font-heading); font-style: italic; font-weight: 900 }
h3 { margin-top: 1rem }
p { margin: 0.35rem 0 0; color: var(--dim) }

.parts { display: flex; flex-wrap: wrap; gap: 1rem 2rem }
.parts > div { flex: 3 1 20rem }
.keys { flex: 2 1 14rem; margin: 0 }

@media (hover: none) {
  .keys { display: none }
}
