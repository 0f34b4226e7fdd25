.title-card {
  position: absolute;
  inset: 0 auto 0 0;
  display: grid;
  grid-template-columns: minmax(0, 1fr);
  align-content: safe center;
  gap: clamp(0.5rem, 2.6vh, 1.4rem);
  width: 38rem;
  padding: 1rem 9rem 1rem 3rem;
  overflow-y: auto;
  background: linear-gradient(90deg, #0d0b0ef8, #0d0b0ee8 70%, #0d0b0e00);
}

h1 {
  margin: 0;
  font-size: clamp(1.3rem, 5vmin, 2.3rem);
  font-style: italic;
  font-weight: 400;
  line-height: 1.05;
}

h1 span {
  display: block;
  font-size: 1.9em;
  font-style: normal;
  font-weight: 700;
  color: var(--gold);
  text-shadow: 0 0 2rem #ffc85755;
}

p { margin: 0 }
.pitch { font-size: clamp(0.9rem, 2.3vmin, 1.08rem) }
.fly { height: 3rem; font-size: 1.15rem; font-weight: 700 }
.stars { display: flex; font-size: 0.75rem }

.events { display: flex; align-items: center; gap: 0.8rem }
.events .segmented { flex: none }

.tunnels :global([role=tablist]) { display: flex; width: 100%; height: auto; gap: 0 }
.tunnels :global([role=tab]) { flex: 1 0 auto; flex-direction: column; gap: 0.2rem; height: auto; padding: 0.5rem }
.tunnels :global([role=tabpanel]) { margin: 0; padding: 0.7rem 0 0 }

.guide {
  display: grid;
  grid-template-columns: auto 1fr;
  align-items: center;
  gap: 0.4rem 0.8rem;
  margin: 0;
}

.guide dt { display: flex; justify-content: center; gap: 0.2rem }
.guide dd { margin: 0; color: var(--muted-foreground) }
.guide b, .guide kbd { color: var(--foreground) }

/* On an upright phone, the menu goes below the picture. */
@media (width < 44rem) and (orientation: portrait) {
  .title-card { position: static; width: auto; max-height: 75dvh; padding: 0.5rem 1.2rem 1.2rem }
}

@media (height < 30rem) {
  .title-card { padding: 0.5rem 9rem 0.5rem 1.5rem }
  .fly { height: 2.4rem }
  h1 span { display: inline; font-size: 1.6em }
}
