.song { flex: 0 1 auto; min-width: 0; font-size: 1rem; font-weight: 700 }
.title { overflow: hidden; text-overflow: ellipsis; white-space: nowrap }

header { display: flex; align-items: center; justify-content: space-between }
h2, h3 { margin: 0; font-family: var(--font-heading); font-style: italic; font-weight: 900 }

.tracks { margin: 0.5rem 0; padding: 0; list-style: none }
.tracks li { margin: 0 }

.track { display: flex; align-items: center; gap: 0.75rem; width: 100%; padding: 0.4rem 0.6rem; border-radius: 8px; text-align: start }
.track:hover, .track[aria-current] { background: var(--rule) }
.position { color: #ff6fae; font: italic 900 1.25rem var(--font-heading) }
.about { flex: 1; line-height: 1.25 }
.about small { display: block; color: var(--dim) }

.encores { display: grid; gap: 0.4rem; margin: 0; padding-top: 0.75rem; border-top: 1px solid var(--rule) }
.encores p { margin: 0; color: var(--dim) }
.choices { display: flex; flex-wrap: wrap; gap: 0.5rem }
.choices input { flex: 1; width: 5rem }

@media (max-width: 32rem) {
  .song { gap: 0.25rem; padding-inline: 0.5rem; font-size: 0.85rem }
  .song > :global(svg:first-child) { display: none }
}
