svg { stroke-linecap: round; stroke-linejoin: round }
.column { display: block; width: 100%; height: 80px; overflow: visible }

.thread { stroke: var(--line) }
.bead { fill: hsl(var(--hue) 75% 64%) }
.bead.ripe { stroke: #fff3d6; stroke-width: 2 }
.vacant { fill: var(--panel); stroke: hsl(var(--hue) 50% 60%); stroke-width: 1.5 }

.link { stroke: var(--gold); stroke-opacity: 0.4 }
.danced { fill: var(--gold) }
.near-miss { fill: none; stroke: var(--rose); stroke-width: 1.4 }
.apart { stroke: #5f8199; stroke-width: 2 }
.passing { fill: none; stroke: var(--leaf); stroke-width: 3 }
.dropped { stroke: var(--rose); stroke-width: 2.5 }
.hungry { fill: #ff8a70 }
.stranded { fill: #cfc4ff }
.hungry, .stranded { fill-opacity: 1; stroke: var(--panel); stroke-width: 2; paint-order: stroke }
.hatching { stroke: #4d7896; stroke-width: 3 }
.tidal { fill: none; stroke: #8fdcff; stroke-width: 2 }
.born path { fill: var(--foam) }

.born text {
  fill: var(--deep);
  fill-opacity: 1;
  font-size: 10.5px;
  font-weight: 700;
  text-anchor: middle;
}

.legend {
  display: flex;
  flex-wrap: wrap;
  gap: 2px 12px;
  margin: 0;
  padding: 0;
  color: var(--mist);
  font-size: 0.8rem;
  list-style: none;
}

.legend li { display: flex; align-items: center; gap: 3px; margin: 0 }
.legend svg { width: 18px; height: 18px }
