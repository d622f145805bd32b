.desk {
  display: grid;
  grid-template-columns: repeat(5, minmax(0, 1fr));
  gap: 0.5rem;
  min-width: 0;
  margin: 0;
  padding: 0;
  border: 0;
}

.desk:disabled .name { opacity: 1 }

.strip {
  padding: 0.35rem 0.6rem;
  border: 2px solid transparent;
  border-radius: var(--radius);
  background: var(--panel);
}

.strip.chosen { border-color: var(--singer); background: color-mix(in srgb, var(--singer) 10%, var(--panel)) }

.name { display: flex; justify-content: start; align-items: center; gap: 0.4rem; width: 100%; line-height: 1.15; text-align: start }
.name b { display: block; color: var(--singer) }
.name small { display: block; color: var(--dim); font-size: 0.72rem; white-space: nowrap }

.fader { display: grid; grid-template-columns: 1fr auto auto auto; align-items: center }
.caption { color: var(--dim); font-size: 0.8rem; text-transform: capitalize }
.reading { min-width: 2.9rem; font-size: 0.85rem; font-variant-numeric: tabular-nums; text-align: center }
.fader button { width: 1.5rem; min-width: 0; height: 1.5rem; min-height: 0; padding: 0 }
.fader input { grid-column: 1 / -1; width: 100%; height: 1rem; min-height: 0; margin: 0; background: none; appearance: none; cursor: pointer }
.fader input::-webkit-slider-runnable-track { height: 4px; border-radius: 2px; background: var(--input) }
.fader input::-moz-range-track { height: 4px; border-radius: 2px; background: var(--input) }
.fader input::-webkit-slider-thumb { width: 16px; height: 16px; margin-top: -6px; border: 0; border-radius: 50%; background: var(--singer); appearance: none }
.fader input::-moz-range-thumb { width: 16px; height: 16px; border: 0; border-radius: 50%; background: var(--singer) }

.period { margin: 0.1rem 0 0; color: var(--dim); font-size: 0.72rem; font-variant-numeric: tabular-nums }
