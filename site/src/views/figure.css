.rope, .trousers, .shoes, .sleeve, .finger, .microphone, .eyes {
  fill: none;
  stroke-linecap: round;
  stroke-linejoin: round;
}

.rope { stroke-width: 3; opacity: 0.75 }
.jacket { fill: #f7f3ff }
.sleeve { stroke: #e6defa; stroke-width: 11 }
.trousers { stroke: #ddd3f5; stroke-width: 16 }
.shoes { stroke-width: 11 }
.finger { stroke-width: 4 }
.microphone { stroke: #22182f; stroke-width: 5 }
.eyes { stroke: #22182f; stroke-width: 4.5 }
.shades { fill: #22182f }
.mouth { fill: #7c1f3d }
.smile { fill: white }
.portrait { width: 2.25rem; height: 2.25rem; flex: none; overflow: visible }

@media (prefers-reduced-motion: no-preference) {
  .legs { transform-origin: 0 32px; animation: dangle 1.9s ease-in-out infinite alternate }
  .legs.kicking { animation-duration: 0.5s }
}

@keyframes dangle {
  from { transform: skewX(-9deg) }
  to { transform: skewX(9deg) }
}
