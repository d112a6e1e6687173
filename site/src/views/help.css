.help { width: 820px; max-width: calc(100vw - 24px); background: var(--panel) }

header { display: flex; align-items: center; justify-content: space-between }
h2 { font-size: 1.6rem }
h3 { margin: 14px 0 2px; color: var(--gold); font-size: 1.15rem }

.topics {
  display: grid;
  grid-template-columns: repeat(auto-fit, minmax(260px, 1fr));
  gap: 0 32px;
  margin: 0;
  font-size: 0.93rem;
}
