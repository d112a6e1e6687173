.blade { fill: #3da36f }
.blade.back { fill: #237f62 }
.stem { fill: #74d48b }

.stream path, .tide path {
  fill: none;
  stroke: #d7f5ff;
  stroke-linecap: round;
  stroke-linejoin: round;
}

.streak { stroke-width: 1.5; stroke-dasharray: 34 66; opacity: 0.35 }
.tide .streak { stroke-dasharray: 22 178; opacity: 0.25 }
.chevron { stroke-width: 2.5; opacity: 0.45 }

.pump circle { fill: #0d3a55; stroke: #9fe4ff; stroke-width: 2 }

.pump path {
  fill: none;
  stroke: #d7f5ff;
  stroke-width: 2.5;
  stroke-linecap: round;
  stroke-linejoin: round;
}

.range { fill: #ffb8a0; fill-opacity: 0.06; stroke: #ffc9b5; stroke-opacity: 0.25 }
.swarm { fill: #ffc2ad; opacity: 0.8 }
.line { fill: none; stroke: #f3e9d8; opacity: 0.5 }
.cup { fill: #f59a86; stroke: #ffe3d6; stroke-width: 2 }

@media (prefers-reduced-motion: no-preference) {
  .blade { animation: sway 4s calc(var(--phase) * -8s) ease-in-out infinite alternate }
  .blade.back { animation-duration: 5.3s }
  .streak { animation: flow var(--lap) calc(var(--phase) * -4s) linear infinite }
  .swarm { animation: swarm 70s linear infinite }
}

@keyframes sway { from { transform: skewX(-3deg) } to { transform: skewX(3deg) } }
@keyframes flow { to { stroke-dashoffset: -200 } }
@keyframes swarm { to { transform: rotate(1turn) } }
