.routes { opacity: 0.55; pointer-events: none }
.routes.followed { opacity: 1 }

.route {
  fill: none;
  stroke: hsl(var(--hue) 95% 76%);
  stroke-width: 3.5;
  stroke-dasharray: 0 9;
  stroke-linecap: round;
}

.reach {
  fill: hsl(var(--hue) 90% 75% / 0.09);
  stroke: hsl(var(--hue) 90% 78% / 0.75);
  stroke-width: 1.5;
  stroke-linejoin: round;
}

.gap { stroke: #fff; stroke-opacity: 0.4; stroke-dasharray: 3 6 }

.tag rect { fill: rgb(6 24 38 / 0.85) }
.tag text { fill: var(--foam); font-size: 14px; font-weight: 600; text-anchor: middle }
.tag.good rect { fill: var(--gold) }
.tag.good text { fill: var(--deep) }

/* The tank is drawn small on a phone, so its words have to be larger. */
@media (max-width: 600px) {
  .tag > * { scale: 1.9 }
  .route { stroke-width: 6; stroke-dasharray: 0 14 }
  .reach { stroke-width: 3 }
}
