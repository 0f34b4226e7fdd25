.replay { display: grid; grid-template-rows: auto 1fr; gap: 0.4rem; min-width: 0 }
.transport { display: flex; flex-wrap: wrap; align-items: center; gap: 0.3rem 0.6rem }
.transport > :not(p) { flex: none }
.transport p { flex: 1 12rem; margin: 0; font-size: 0.8rem; line-height: 1.2 }

.timeline { position: relative; min-height: clamp(3.5rem, 16vh, 9rem) }
.timeline > * { position: absolute; width: 100%; height: 100%; margin: 0; border-radius: 0.4rem }

/* All that shows of the slider is its thumb, as a line down the braid. */
input { appearance: none; padding: 0; background: none; cursor: ew-resize; touch-action: none }
input::-webkit-slider-container { height: 100% }
input::-webkit-slider-runnable-track { height: 100%; background: none }
input::-moz-range-track { background: none }
input::-moz-range-thumb { width: 3px; height: 100%; border: 0; border-radius: 0; background: #fff }
input:focus-visible { outline: 2px solid var(--ring) }

input::-webkit-slider-thumb {
  appearance: none;
  width: 3px;
  height: 100%;
  margin: 0;
  border: 0;
  border-radius: 0;
  outline: none;
  background: #fff;
}
