.routes { opacity: 0.55; pointer-events: none }
.routes.followed { opacity: 1 }

.route, .to-food, .to-home { fill: none; stroke: hsl(var(--hue) 95% 76%) }
.route { stroke-width: 3.5; stroke-dasharray: 0 9; stroke-linecap: round }
.to-food { stroke-width: 2.5; stroke-dasharray: 10 5 }
.to-home { stroke-width: 2 }
.shortfall > path { stroke-opacity: 0.55 }
.cross > * { scale: 1.25 }
.cross circle { fill: #d92645 }
.cross path { stroke: #fff; stroke-width: 2; stroke-linecap: round }

.legend {
  --hue: 200;
  display: flex;
  flex-wrap: wrap;
  gap: 0 9px;
  margin: -4px 0 0;
  padding: 0;
  color: var(--mist);
  font-size: 0.8rem;
  list-style: none;
}

.legend li { display: flex; align-items: center; gap: 3px; margin: 0 }
.legend svg { width: 26px; overflow: visible }

.reach {
  fill: hsl(var(--hue) 90% 75% / 0.09);
  stroke: hsl(var(--hue) 90% 78% / 0.75);
  stroke-width: 1.5;
  stroke-linejoin: round;
}

.gap { stroke: #fff; stroke-opacity: 0.4; stroke-dasharray: 3 6 }

.meeting { fill: none; stroke: var(--gold); stroke-width: 2.5 }

/* Lines shrink with the tank, so a small one needs them thicker. */
@variant small-tank {
  .route { stroke-width: 6; stroke-dasharray: 0 14 }
  .reach { stroke-width: 3 }
  .to-food, .to-home { stroke-width: 4 }
  .routes .cross > * { scale: 2 }
}
