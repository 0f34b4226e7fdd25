.gauges {
  display: flex;
  flex: 1;
  gap: 0.5rem;
  max-width: 54rem;
  margin: 0;
  white-space: nowrap;
}

.gauges > div { flex: 1 }
.gauges > .steam { flex: 1.7 }

dt {
  font-size: 0.65rem;
  letter-spacing: 0.08em;
  text-transform: uppercase;
  color: var(--muted-foreground);
}

dd {
  display: flex;
  align-items: center;
  gap: 0.4rem;
  margin: 0;
  font-size: clamp(0.85rem, 1.6vw, 1.1rem);
  font-weight: 600;
  font-variant-numeric: tabular-nums;
}

progress { width: clamp(2rem, 8vw, 7rem) }
.low { --primary: var(--missed); color: var(--missed) }
.tally, .points { width: fit-content; color: var(--gold); animation: land 0.3s ease-out }
.points { color: var(--leap) }

.route {
  position: relative;
  height: 2px;
  margin: 0.6rem 1.5rem 0.8rem;
  background: #4a423c;
}

.route > span { position: absolute; top: 50%; translate: -50% -50% }
.gate { width: 10px; height: 10px; background: #8cb9ff }
.gate.hoop { border-radius: 50% }
.gate.cleared { background: var(--cleared) }
.gate.missed { background: var(--missed) }
.engine { display: flex; padding: 2px; font-size: 1.1rem; background: var(--soot) }

.player {
  width: 11px;
  height: 20px;
  border: 3px solid var(--gold);
  border-radius: 50%;
  box-shadow: 0 0 10px #ffc85799;
}

@media (width < 26rem) {
  .gauges > div, .gauges > .steam { flex: auto }
  dt { font-size: 0.6rem; letter-spacing: 0 }
  progress { width: 1.2rem }
}

/* An upright phone has no room for a trial's five gauges and three buttons in one row. */
@media (width < 35rem) {
  .gauges.trial { display: grid; grid-template-columns: repeat(3, 1fr); row-gap: 0.1rem }
}
