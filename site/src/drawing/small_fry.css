.fry { fill: #ffefc9 }
.egg { fill: #ff9d2e; stroke: #fff3d6; stroke-width: 0.8 }
.sparkle { fill: #fff3c9 }
.nursery { opacity: 0.6 }

@media (prefers-reduced-motion: no-preference) {
  .nursery .fry {
    animation: wander calc(7s + var(--phase) * 6s) calc(var(--phase) * -30s) ease-in-out infinite alternate;
  }
}

@keyframes wander {
  from { transform: translate(-20px, 8px) }
  to { transform: translate(20px, -8px) rotate(14deg) }
}
