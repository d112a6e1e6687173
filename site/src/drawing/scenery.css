.sunrise { transition: opacity 1.6s }
.far-rocks { fill: #0a3a55; opacity: 0.6 }
.far-weed { fill: none; stroke: #0c5260; stroke-width: 5; stroke-linecap: round; opacity: 0.55 }
.pebble { fill: #3f4a4c; opacity: 0.35 }
.surface { fill: #fff4dc; opacity: 0.22 }

.home path { fill: none; stroke: hsl(var(--hue) 30% 46%); stroke-linecap: round }
.home .trunk { stroke-width: 8 }
.home .branch { stroke-width: 5 }
.home .rock { fill: #24394a }
.home text { fill: hsl(var(--hue) 85% 82%); font-size: 14px; font-weight: 600; text-anchor: middle }

@media (prefers-reduced-motion: no-preference) {
  .ray { animation: shimmer 5s calc(var(--phase) * -10s) ease-in-out infinite alternate }
  .surface { animation: ripple 9s linear infinite }
}

@keyframes shimmer { to { opacity: 0.25 } }
@keyframes ripple { to { transform: translateX(200px) } }

@variant narrow {
  .home text { font-size: 24px }
  .home .rock { scale: 1.35 }
}
