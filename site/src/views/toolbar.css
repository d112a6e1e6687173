.toolbar { display: flex; flex-wrap: wrap; justify-content: space-between; gap: 6px; padding: 8px }

.group {
  display: flex;
  gap: 2px;
  padding: 3px;
  border-radius: 11px;
  background: rgb(6 24 38 / 0.82);
}

.tool[aria-pressed="true"] { background: var(--foam); color: var(--deep) }
.count { font-variant-numeric: tabular-nums; opacity: 0.75 }
.count::before { content: "×" }

/* Two fixed rows keep the tank from shifting under a finger when a piece's buttons appear. */
@variant cramped {
  .toolbar { gap: 0; padding: 4px }
  .group { flex-basis: 100%; justify-content: end; background: none }
  .tool { flex-grow: 1; padding-inline: 4px }
}

/* Where there's room, the tools float in the top of the water, which is above any perch. */
@variant roomy {
  .toolbar { position: absolute; inset: 0 0 auto; pointer-events: none }
  .group { pointer-events: auto }
}

/* A phone on its side has room for just one row. */
@variant sideways {
  .toolbar { grid-area: tools; flex-wrap: nowrap; gap: 0; padding: 2px 4px }
  .group { flex-basis: auto; background: none }
  .group button:not(.icon) { gap: 4px; padding-inline: clamp(3px, 6vw - 31px, 10px) }
}
