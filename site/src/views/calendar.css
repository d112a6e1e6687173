.calendar {
  display: grid;
  grid-template-columns: minmax(0, 1fr);
  gap: 6px;
  padding: 10px 14px 12px;
  border-radius: 14px;
  background: var(--panel);
}

header { display: flex; flex-wrap: wrap; align-items: center; gap: 4px 8px }
h2, h3 { margin-right: auto; font-size: 1.2rem }
h4 { margin: 0; color: var(--mist); font: 600 0.85rem var(--font-sans) }

.sheet {
  display: grid;
  grid-template-columns: auto repeat(28, minmax(28px, 1fr));
  overflow-x: auto;
  scrollbar-width: thin;

  /* This is room for the names and a day, since a day that's partly in view isn't scrolled to. */
  scroll-padding-left: 6rem;
}

.names {
  position: sticky;
  left: 0;
  z-index: 1;
  padding: 28px 8px 0 0;
  background: var(--panel);
  font-size: 0.85rem;
}

.names div {
  display: flex;
  flex-direction: column;
  justify-content: space-between;
  height: 80px;
  margin-bottom: 6px;
  line-height: 30px;
}

.day {
  display: flex;
  flex-direction: column;
  align-items: stretch;
  justify-content: start;
  gap: 6px;
  min-width: 0;
  padding: 0 0 6px;
  border-radius: 8px;
  outline-offset: -2px;
}

.day[aria-pressed="true"], .day:hover { background-color: #17395480 }
.day[aria-current="date"] .date { color: var(--gold); font-weight: 700 }

/* The outlook's days are hatched and faded, apart from their warnings, and a line marks today. */
.day.foreseen {
  border-radius: 0;
  background-image: linear-gradient(135deg, #4d789640 0 8%, #0000 0 50%, #4d789640 0 58%, #0000 0);
  background-size: 10px 10px;
  fill-opacity: 0.55;
}

.day[aria-current="date"] { box-shadow: inset 2px 0 var(--gold) }
.foreseen[aria-pressed="true"] { border-radius: 8px; box-shadow: inset 0 0 0 2px var(--foam) }

.date {
  display: block;
  height: 22px;
  padding-top: 4px;
  color: var(--mist);
  font-size: 0.75rem;
  line-height: 1;
  text-align: center;
}

.tide { display: block; color: #8fdcff; font-size: 0.85rem; line-height: 0.7 }

.diary { padding-top: 6px; border-top: 1px solid var(--line) }

.unplayed { color: var(--mist); font-size: 0.9rem }

.entries {
  display: grid;
  grid-template-columns: repeat(auto-fit, minmax(240px, 1fr));
  gap: 8px 20px;
}

/* A drag rewrites these. If that shortened the page, the tank would scroll under the pointer. */
.entries.changing { min-height: 10.5em }

@variant narrow { h3 { flex-basis: 100% } .diary button { padding-inline: 4px } }
