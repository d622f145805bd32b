.timeline { position: relative; height: 3.75rem; border-radius: 8px; background: var(--panel) }
.timeline:has(:focus-visible) { outline: 2px solid var(--ring); outline-offset: 2px }

@media (max-height: 30rem) {
  .timeline { height: 2.25rem }
}

svg, input { position: absolute; inset: 0; width: 100%; height: 100%; margin: 0 }

/* The slider is unseen, and has a thin thumb so that the playhead lands under the pointer. */
input { opacity: 0; cursor: ew-resize; appearance: none }
input:disabled { opacity: 0; cursor: default }
input::-webkit-slider-thumb { width: 2px; appearance: none }
input::-moz-range-thumb { width: 2px; border: 0 }

.bar-line, .wave { fill: none; vector-effect: non-scaling-stroke }
.bar-line { stroke: var(--rule) }
.wave { stroke-width: 2 }
.wave.faint { stroke-width: 1.5; opacity: 0.5 }

.marker, .playhead { position: absolute; inset-block: 0; width: 2px; margin-left: -1px }
.marker { background: #fff6dc80 }

.marker b {
  position: absolute;
  top: 0.15rem;
  left: 0.3rem;
  width: 1.15rem;
  border-radius: 50%;
  background: var(--chalk);
  color: var(--night);
  font-size: 0.72rem;
  line-height: 1.15rem;
  text-align: center;
}

.playhead { background: white; box-shadow: 0 0 8px #ff6fae }

.playhead::after {
  content: "";
  position: absolute;
  inset: auto auto -3px -5px;
  width: 12px;
  height: 12px;
  border-radius: 50%;
  background: white;
}
