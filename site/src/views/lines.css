.lines {
  display: grid;
  gap: 1px;
  margin: 0;
  padding: 0;
  font-size: 0.9rem;
  line-height: 1.35;
  list-style: none;
}

li { display: flex; gap: 7px; margin: 0 }
li::before { content: "·" / ""; flex: 0 0 0.8em; color: var(--mist); text-align: center }
.mood-glad::before { content: "♥\FE0E" / ""; color: var(--gold) }
.mood-sad::before { content: "×" / ""; color: var(--rose) }
.mood-sad { color: #ffcdd6 }
