@import "stet/look";

@palette { color: #ffc857; gray: warm }

:root {
  --font-heading: "Iowan Old Style", "Palatino Linotype", Georgia, serif;
  --soot: #0d0b0e;
  --gold: #ffc857;
  --leap: #ff8fe0;
  --cleared: #5ceb96;
  --missed: #ff7a70;
}

main {
  position: relative;
  display: flex;
  flex-direction: column;
  height: 100dvh;
  overflow: hidden;
  background: var(--soot);
}

.top-bar {
  display: flex;
  align-items: center;
  justify-content: space-between;
  gap: clamp(0.25rem, 2vw, 2rem);
  padding: 0.5rem clamp(0.6rem, 2vw, 1.5rem) 0.25rem;
}

.top-bar h1 {
  margin: 0;
  font-size: 1.35rem;
  white-space: nowrap;
  color: var(--gold);
}

.bar-buttons { display: flex; touch-action: none }
.spare { white-space: nowrap }
.spare:enabled { border-color: var(--leap); color: var(--leap) }

/* Where a trial's gauges take two rows, so do its buttons. */
@media (width < 35rem) {
  .bar-buttons:has(.spare) { display: grid; grid-template-columns: auto auto; justify-items: center }
  .spare { grid-area: 2 / span 2; padding-inline: 0.6rem }
}

.stage {
  position: relative;
  container-type: size;
  flex: 1;
  min-height: 6rem;
}

/* The replay needs room under its floor for a verdict and its label. */
.stage:has(+ .deck) { min-height: clamp(6rem, 40dvh, 14rem) }

.tunnel {
  position: absolute;
  width: 100%;
  height: 100%;
  touch-action: none;
  user-select: none;
}

.star { display: inline-flex; color: #6f665e }
.star.earned { color: var(--gold) }
.star.earned svg { fill: currentColor }

@media (prefers-reduced-motion: no-preference) {
  @keyframes land {
    from { opacity: 0; scale: var(--land-from, 1.25) }
  }
}

dl.shortcuts { margin-top: 1rem }

/* In a short window this scrolls, and the replay stays in view above it. */
.deck {
  display: grid;
  overflow-y: auto;
  grid-template-columns: minmax(0, 25rem) minmax(16rem, 1fr);
  gap: 0.8rem 1.5rem;
  padding: clamp(0.4rem, 2vh, 1rem) clamp(0.8rem, 2vw, 1.5rem);
  border-top: 1px solid var(--border);
}

@media (width < 40rem) {
  .deck { grid-template-columns: minmax(0, 1fr) }
}
