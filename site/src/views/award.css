.scores { display: inline-flex; flex: none; flex-direction: column; align-items: end; line-height: 1.15 }
.solo { color: var(--dim); font-size: 0.7rem; font-weight: 600; white-space: nowrap }
.best { display: inline-flex; align-items: center; gap: 0.35rem; color: var(--dim); font-size: 0.9rem; font-weight: 700 }

.record {
  display: inline-block;
  flex: none;
  width: var(--record-size, 1.4rem);
  aspect-ratio: 1;
  border-radius: 50%;
  background:
    radial-gradient(circle, var(--night) 5%, #ff4fa3 6% 22%, transparent 23%),
    repeating-radial-gradient(circle, #0002 0 2%, transparent 2% 6%),
    conic-gradient(var(--metal), white 12%, var(--metal) 25% 50%, white 62%, var(--metal) 75%);
}

.silver { --metal: #8d93a5 }
.gold { --metal: #f0b21b }
.platinum { --metal: #a9e8ff; box-shadow: 0 0 0.6rem #a9e8ff }
