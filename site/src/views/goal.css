.goal { display: grid; gap: 8px; padding: 11px 14px; border-radius: 14px; background: var(--panel) }
.briefing { font-size: 0.9rem; line-height: 1.4 }

.score { display: flex; align-items: center; gap: 12px }
.young { min-width: 5.8em; color: var(--mist); font-size: 0.9rem }
.young b { color: var(--foam); font: 1.6rem var(--font-heading) }

.track {
  position: relative;
  flex: 1;
  height: 5px;
  margin: -10px 10px 0 0;
  border-radius: 3px;
  background: var(--deep);
}

.filled { height: 100%; border-radius: 3px; background: var(--gold); transition: width 0.8s }

.step {
  position: absolute;
  top: -9px;
  translate: -50%;
  color: var(--mist);
  font-size: 0.72rem;
  line-height: 1.1;
  text-align: center;
}

.step::before {
  content: "★" / "A star at ";
  display: block;
  color: #3f627d;
  font-size: 1.25rem;
  text-shadow: 0 0 3px var(--panel), 0 0 3px var(--panel);
}

.step.reached::before { color: var(--gold) }

.outlook { padding-top: 7px; border-top: 1px solid var(--line); font-size: 0.9rem }
.prospect { color: var(--mist) }
.prospect b { color: var(--foam) }
.trouble { color: var(--rose); font: inherit; text-align: start; white-space: normal }
.trouble.clear { color: var(--leaf) }
