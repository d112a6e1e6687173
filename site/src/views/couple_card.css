.couple {
  display: grid;
  align-content: start;
  gap: 3px;
  padding: 9px 14px;
  border-radius: 14px;
  background: var(--panel);
}

.couple.followed { gap: 12px; padding-block: 11px }
.couple:not(.followed) { position: relative }
.couple:not(.followed):hover { background: var(--popover) }

h3 { font-size: 1.2rem }
h3 button { display: block; padding: 0; font: inherit; color: var(--mist) }
.followed h3 button { background: none; cursor: default }

/* The whole of a closed card opens it. */
.couple:not(.followed) h3 button::after { content: ""; position: absolute; inset: 0 }

.name { color: hsl(var(--hue) 85% 76%) }

h4 {
  margin: 0 0 3px;
  color: var(--mist);
  font: 600 0.72rem var(--font-sans);
  letter-spacing: 0.07em;
  text-transform: uppercase;
}

.clocks { display: grid; gap: 5px; font-size: 0.9rem; line-height: 1.35 }
.clock p { display: flex; justify-content: space-between }
.clock b { font-variant-numeric: tabular-nums }
.track { height: 6px; margin-top: 2px; border-radius: 3px; background: var(--deep) }

.track div {
  height: 100%;
  border-radius: 3px;
  background: hsl(var(--hue) 75% 64%);
  transition: width 0.5s;
}

.reaches { margin-top: 6px; font-size: 0.85rem; line-height: 1.35 }
.timing, .reaches { color: var(--mist) }

.figures {
  display: grid;
  grid-template-columns: repeat(3, 1fr);
  gap: 4px;
  margin: 0;
  padding: 0;
  list-style: none;
}

.figures li {
  margin: 0;
  padding: 1px 0;
  border: 1px dashed #35566f;
  border-radius: 99px;
  color: var(--mist);
  font-size: 0.78rem;
  text-align: center;
}

.figures .known {
  border: 1px solid transparent;
  background: rgb(255 210 125 / 0.16);
  color: var(--gold);
}
