.controls { display: flex; flex-wrap: wrap; align-items: center; gap: 8px; padding: 10px 14px }

.date { display: flex; flex-wrap: wrap; align-items: baseline; gap: 0 12px; margin-right: auto }
.date h2 { font-size: 1.35rem }
.date small, .date p { color: var(--mist); font-size: 0.9rem }
