.gauges {
  display: flex;
  flex: 1;
  gap: 0.5rem;
  max-width: 54rem;
  margin: 0;
  white-space: nowrap;
}

.gauges > div { flex: 1 }
.gauges > .steam { flex: 1.7 }

dt {
  font-size: 0.65rem;
  letter-spacing: 0.08em;
  text-transform: uppercase;
  color: var(--muted-foreground);
}

dd {
  display: flex;
  align-items: center;
  gap: 0.4rem;
  margin: 0;
  font-size: clamp(0.85rem, 1.6vw, 1.1rem);
  font-weight: 600;
  font-variant-numeric: tabular-nums;
}

progress { width: clamp(2rem, 8vw, 7rem) }
.low { --primary: var(--missed); color: var(--missed) }
.tally { width: fit-content; color: var(--gold); animation: land 0.3s ease-out }

.route {
  position: relative;
  height: 2px;
  margin: 0.6rem 1.5rem 0.8rem;
  background: #4a423c;
}

.route > span { position: absolute; top: 50%; translate: -50% -50% }
.gate { width: 10px; height: 10px; background: #8cb9ff }
.gate.hoop { border-radius: 50% }
.gate.cleared { background: var(--cleared) }
.gate.missed { background: var(--missed) }
.engine { display: flex; padding: 2px; font-size: 1.1rem; background: var(--soot) }

.player {
  width: 11px;
  height: 20px;
  border: 3px solid var(--gold);
  border-radius: 50%;
  box-shadow: 0 0 10px #ffc85799;
}

.notices, .lesson, .countdown {
  position: absolute;
  margin: 0;
  text-align: center;
  pointer-events: none;
}

.notices {
  inset: 69% 0.5rem auto;
  display: grid;
  justify-items: center;
  gap: 0.4rem;
}

.notices p, .lesson {
  margin: 0 auto;
  width: fit-content;
  padding: 0.35rem 1.1rem;
  border-radius: 1.4rem;
  font-size: clamp(0.9rem, 3vmin, 1.25rem);
  background: #0d0b0eeb;
  animation: land 0.2s ease-out;
}

.notices p { border: 2px solid; font-weight: 600 }
p.cleared { color: var(--cleared) }
p.missed { color: var(--missed) }
.advice { color: #b5d2ff }
.lesson { inset: 0.25rem 0.5rem auto; font-size: clamp(0.85rem, 2.6vmin, 1.1rem); color: #ffe9b0 }

.countdown {
  inset: 24% 0 auto;
  font: 700 clamp(4rem, 22vmin, 10rem) / 1 var(--font-heading);
  color: #ffe9b0;
  animation: land 0.3s ease-out;
}
