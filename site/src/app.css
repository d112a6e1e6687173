.page { max-width: 1400px; margin: auto; padding: 14px clamp(10px, 2vw, 24px) 40px }

header { display: flex; flex-wrap: wrap; align-items: center; gap: 8px 12px; margin-bottom: 12px }
hgroup { margin-right: auto }
h1 { font-size: clamp(1.5rem, 4vw, 1.95rem); line-height: 1.15 }
h1 em { color: var(--gold) }
hgroup p { margin: 0; color: var(--mist); font-size: 0.9rem }

.stage { position: relative; border-radius: 14px; background: var(--panel) }

.room { display: grid; grid-template-columns: minmax(0, 1fr); gap: 12px; margin: 0; padding: 0 }

.sidebar {
  display: grid;
  grid-template-columns: repeat(auto-fit, minmax(300px, 1fr));
  align-items: start;
  gap: 8px;
}

@variant sidebar-beside {
  .room {
    grid-template-columns: minmax(0, 1fr) 320px;
    grid-template-rows: auto 1fr;
    align-items: start;
  }
  .sidebar { grid-area: 1 / 2 / span 2 }
}

@variant sidebar-below {
  hgroup { flex: 1 }
  header :global([role="tablist"]) { order: 1; flex-basis: 100%; min-width: 0; overflow-x: auto }
}

@variant narrow {
  header :global([role="tablist"]) { justify-content: space-between; gap: 8px }
  header :global([role="tab"]) { font-size: 0.88rem }
}

/* On a phone that's on its side, the tank is no taller than the window, less the tools and a line
   of words. The controls go beside it, where a swipe scrolls. */
@variant sideways {
  .stage {
    display: grid;
    grid-template:
      "tools tools" auto
      "tank controls" auto
      "words controls" 1fr
      / minmax(370px, calc(2 * (100svh - 96px))) minmax(clamp(168px, 30vw, 200px), 1fr);
  }
}
