.controls, .buttons { display: flex; flex-wrap: wrap; align-items: center; gap: 8px }
.controls { justify-content: end; padding: 8px 14px }

/* It has room for any date and tide, so that the buttons stay on their row as the days go by. */
.date { min-width: 10.5em; margin-right: auto; line-height: 1.2 }
.date h2 { font-size: 1.3rem; line-height: 1.1 }
.date small, .date p { color: var(--mist); font-size: 0.85rem }

.options { display: flex; gap: 14px; margin-right: 8px }
.options label { color: var(--mist); font-size: 0.9rem; font-weight: 400 }

button:not(.primary, .ghost) { border: 1px solid #35566f }

/* Its width is fixed, so that the row stays still when its words change. */
.watch { min-width: 11em }

@variant narrow {
  .buttons, .watch { flex-basis: 100% }
  button:not(.icon) { flex-grow: 1 }
  .options { margin: 0 }
}

/* On a phone that's on its side, they're in a column beside the tank. */
@variant sideways {
  .controls {
    grid-area: controls;
    display: grid;
    place-content: start stretch;
    padding: 0 6px 8px 10px;
    white-space: nowrap;
  }

  .date { min-width: 0; min-height: 2.4rem }
  .date h2 { font-size: 1.1rem }
  .options { justify-content: space-between; gap: 0; margin: 0 }
  .options label { gap: 4px }
  .buttons { gap: 4px }
  .buttons button:not(.icon) { flex-grow: 1; padding-inline: 2px; font-size: 0.85rem }
  .watch { flex-basis: 100% }
}
