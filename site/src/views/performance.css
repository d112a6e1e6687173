.caption {
  min-height: 2.9em;
  padding: 8px 14px 0;
  font: italic 1rem / 1.2 var(--font-heading);
  text-align: center;
}

@media (min-width: 760px) {
  .caption {
    position: absolute;
    inset: 50px 0 auto;
    font-size: 1.3rem;
    text-shadow: 0 1px 3px rgb(6 24 38 / 0.9), 0 0 18px rgb(6 24 38 / 0.8);
    pointer-events: none;
  }
}

@media (prefers-reduced-motion: no-preference) {
  .camera { transform: var(--view); transition: transform 1.1s ease-in-out }
}
