.ending {
  display: grid;
  justify-items: center;
  gap: 6px;
  padding: 12px 24px 18px;
  text-align: center;
}

.stars { color: #3f627d; font-size: 2rem; line-height: 1.1; letter-spacing: 0.1em }
.won { color: var(--gold); text-shadow: 0 0 18px rgb(255 210 125 / 0.6) }
h2 { font-size: 1.7rem }
.summary, .losses { margin-bottom: 6px; color: var(--mist) }

@variant roomy {
  .ending {
    position: absolute;
    top: 16%;
    left: 50%;
    width: 380px;
    translate: -50%;
    border-radius: 16px;
    background: rgb(6 24 38 / 0.9);
  }
}

@variant sideways { .ending { grid-area: words } }
