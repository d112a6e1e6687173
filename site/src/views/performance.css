.banner {
  display: flex;
  align-items: start;
  justify-content: center;
  gap: 12px;
  min-height: 2.9rem;
  padding: 8px 14px 0;
  outline: none;
}

.caption { font: italic 1rem / 1.2 var(--font-heading); text-align: center }
.preview { align-items: center }
.preview .caption { color: var(--gold); text-wrap: balance }
.preview button { flex: none; border: 1px solid var(--gold); pointer-events: auto }

@variant roomy {
  .banner { position: absolute; inset: 50px 0 auto; min-height: 0; pointer-events: none }
  .preview { padding-top: 4px }

  .caption {
    font-size: 1.3rem;
    text-shadow: 0 1px 3px rgb(6 24 38 / 0.9), 0 0 18px rgb(6 24 38 / 0.8);
  }
}

@variant sideways { .banner { grid-area: words; align-self: start } }

@media (prefers-reduced-motion: no-preference) {
  .camera { transform: var(--view); transition: transform 1.1s ease-in-out }
}
