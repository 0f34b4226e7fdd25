.below-floor, .banner, .tip {
  position: absolute;
  margin: 0;
  text-align: center;
  pointer-events: none;
}

/* This finds the floor as Camera.new does, from the camera's figures, which notices.stet sets on it.
   It starts `--clearance` meters lower, so as to be clear of a ring's steam. */
.below-floor {
  --clearance: 0.4;
  --meter: min(100cqw / var(--least-width), 100cqh / var(--least-height));
  --extra-height: calc(100cqh - var(--least-height) * var(--meter));
  --top: calc((var(--highest) + var(--clearance)) * var(--meter) + var(--share-above) * var(--extra-height));
  --space: clamp(0.1rem, 2.5cqh - 0.35rem, 0.35rem);

  inset: var(--top) 0.5rem var(--space);
  display: flex;
  flex-direction: column;
  justify-content: end;
}

/* These start at the top, and move up out of it only in a window that's too small to play in. */
.notices {
  display: flex;
  flex-direction: column;
  align-items: center;
  gap: var(--space) 0.4rem;
  margin-bottom: auto;
}

.notices p, .tip, .replay-label {
  /* These grow into place, since one that began too large would cover its neighbors. */
  --land-from: 0.9;

  margin: 0;
  padding: var(--space) 0.7em;
  border-radius: 1.4rem;
  font-size: clamp(0.9rem, min(3vmin, 6cqh), 1.25rem);
  line-height: 1.2;
  background: #0d0b0eeb;
  animation: land 0.2s ease-out;
}

.notices p { border: 2px solid; font-weight: 600 }
p.cleared { color: var(--cleared) }
p.missed { color: var(--missed) }
.advice { color: #b5d2ff }
.hint { color: var(--leap) }
.tip, .replay-label { font-size: clamp(0.85rem, min(2.6vmin, 5cqh), 1.1rem); color: #ffe9b0 }
.replay-label { width: fit-content }
.tip { inset: auto 0 0; width: fit-content; margin: 0 auto }
.gives-way { visibility: hidden }

/* A short window has no room for a row each. */
@media (height < 35rem) and (orientation: landscape) {
  .notices { flex-flow: row wrap; justify-content: center }
  .below-floor:has(.replay-label) { display: grid; grid-template-columns: auto 1fr; column-gap: 0.4rem }
  .replay-label { order: -1; align-self: start }
}

.banner {
  inset: 14% 0 auto;
  text-shadow: 0 0.05em 0.3em #000a;
  font: 700 clamp(3rem, 16vmin, 9rem) / 1 var(--font-heading);
  color: #ffe9b0;
  animation: land 0.3s ease-out;
}
