.earned { color: var(--gold); font-size: 0.75rem }
