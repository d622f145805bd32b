.desk {
  display: grid;
  grid-template-columns: repeat(5, minmax(0, 1fr));
  gap: 0.5rem;
  min-width: 0;
  margin: 0;
  padding: 0;
  border: 0;
}

.desk:disabled .name { opacity: 1 }

.strip {
  position: relative;
  padding: 0.35rem 0.6rem;
  border: 2px solid transparent;
  border-radius: var(--radius);
  background: var(--panel);
}

.strip.chosen { border-color: var(--singer); background: color-mix(in srgb, var(--singer) 10%, var(--panel)) }

.name { display: flex; justify-content: start; align-items: center; gap: 0.4rem; width: 100%; line-height: 1.15; text-align: start }
.name b { display: block; color: var(--singer) }
.name small { display: block; color: var(--dim); font-size: 0.72rem; white-space: nowrap }

.fader { display: grid; grid-template-columns: 1fr auto auto auto; align-items: center }
.caption { color: var(--dim); font-size: 0.8rem; text-transform: capitalize }
.reading { min-width: 2.9rem; font-size: 0.85rem; font-variant-numeric: tabular-nums; text-align: center }
.fader button { z-index: 1; width: 1.5rem; min-width: 0; height: 1.5rem; min-height: 0; padding: 0 }
.fader input { grid-column: 1 / -1; width: 100%; height: 1.5rem; min-height: 0; margin: -0.25rem 0; --ring: var(--singer) }

.period { margin: 0.1rem 0 0; color: var(--dim); font-size: 0.72rem; font-variant-numeric: tabular-nums }

.padlock { position: absolute; inset: 0.15rem 0.2rem auto auto; width: 1.5rem; min-width: 0; height: 1.5rem; min-height: 0; padding: 0 }
.padlock[aria-pressed="true"], .locked { background: var(--singer); color: var(--night) }
.locked { display: none }

/* A narrow desk has a row of faces, over the controls of whoever is chosen. */
@container desk (max-width: 47rem) {
  .desk { gap: 0.35rem }
  .strip { display: contents }
  .name { position: relative; grid-row: 1; justify-content: center; gap: 0.1rem; padding: 0.3rem 0; border: 2px solid transparent; border-radius: var(--radius); background: var(--panel) }
  .chosen .name { border-color: var(--singer) }
  .locked { display: grid; place-items: center; position: absolute; inset: -0.3rem -0.25rem auto auto; width: 1.25rem; height: 1.25rem; border-radius: 50% }
  .locked :global(svg) { width: 0.8rem; height: 0.8rem }
  .name small, .faders { display: none }
  .chosen .faders { display: grid; grid-area: 2 / 1 / 3 / -1; grid-template-columns: 1fr 1fr; gap: 0 1rem; padding: 0.3rem 0.6rem; border-radius: var(--radius); background: var(--panel) }
  .fader button { width: 2.1rem; height: 2.1rem }
  .fader button { z-index: auto }
  .fader input { height: 1.6rem; margin: 0 }
  .period { align-self: center; margin: 0 }
  .padlock { position: static; justify-self: end; width: 2.1rem; height: 2.1rem }
}

@container desk (max-width: 28rem) {
  .name { flex-direction: column; font-size: 0.8rem }
}
