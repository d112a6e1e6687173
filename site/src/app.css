.page { max-width: 1400px; margin: auto; padding: 14px clamp(10px, 2vw, 24px) 40px }

header { display: flex; flex-wrap: wrap; align-items: center; gap: 8px 12px; margin-bottom: 12px }
hgroup { margin-right: auto }
h1 { font-size: clamp(1.5rem, 4vw, 1.95rem); line-height: 1.15 }
h1 em { color: var(--gold) }
hgroup p { margin: 0; color: var(--mist); font-size: 0.9rem }

.stage { position: relative; border-radius: 14px; background: var(--panel) }

.room { display: grid; grid-template-columns: minmax(0, 1fr); gap: 12px; margin: 0; padding: 0 }
.sidebar { display: flex; flex-direction: column; gap: 8px }

@media (min-width: 960px) {
  .room { grid-template-columns: minmax(0, 1fr) 320px; grid-template-rows: auto 1fr; align-items: start }
  .sidebar { grid-area: 1 / 2 / span 2 }
}
