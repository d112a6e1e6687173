.creature {
  --saturation: calc(62% + 36% * var(--glow));
  --lightness: calc(58% + 14% * var(--glow));
  --skin: hsl(var(--hue) var(--saturation) var(--lightness));
  --pale: hsl(calc(var(--hue) + 12) 90% calc(var(--lightness) + 19%));
  --shade: hsl(var(--hue) 55% 27%);
  pointer-events: none;
  stroke-linejoin: round;
  stroke-linecap: round;
}

.halo { opacity: var(--glow) }
.skin { fill: var(--skin); stroke: var(--shade); stroke-width: 0.8 }
.breast { fill: var(--pale); opacity: 0.7 }
.pouch { fill: var(--pale); stroke: var(--shade); stroke-width: 0.8 }
.rings, .rays { fill: none; stroke: var(--shade); stroke-width: 0.7; opacity: 0.5 }
.roe { fill: #ff9d2e; stroke: #fff3d6; stroke-width: 0.5 }
.eye { fill: #fff8e6 }
.pupil { fill: #14202b }

.fin { fill: var(--pale); opacity: 0.65; transform-origin: -36px -37px }

@media (prefers-reduced-motion: no-preference) {
  .fin { animation: flutter 0.22s ease-in-out infinite alternate }

  /* The delay differs by hue, so that no two rock in time. */
  .bobbing { animation: bob 2.8s calc(var(--hue) * -37ms) ease-in-out infinite alternate }
}

@keyframes flutter { to { transform: scaleX(0.7) skewY(8deg) } }
@keyframes bob { from { transform: rotate(-2.5deg) } to { transform: rotate(1deg) } }
