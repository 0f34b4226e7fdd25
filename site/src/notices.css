.notices, .caption, .banner {
  position: absolute;
  margin: 0;
  text-align: center;
  pointer-events: none;
}

/* These start below the rings, and move up if there's no room for them all. */
.notices {
  inset: auto 0.5rem 0;
  min-height: 31%;
  display: grid;
  align-content: start;
  justify-items: center;
  gap: 0.4rem;
}

.notices p, .caption {
  margin: 0 auto;
  width: fit-content;
  padding: 0.35rem 1.1rem;
  border-radius: 1.4rem;
  font-size: clamp(0.9rem, 3vmin, 1.25rem);
  background: #0d0b0eeb;
  animation: land 0.2s ease-out;
}

.notices p { border: 2px solid; font-weight: 600 }
p.cleared { color: var(--cleared) }
p.missed { color: var(--missed) }
.advice { color: #b5d2ff }
.hint { color: var(--leap) }
.caption { inset: 0.25rem 0.5rem auto; font-size: clamp(0.85rem, 2.6vmin, 1.1rem); color: #ffe9b0 }
.caption.corner { margin-left: 0 }

.banner {
  inset: 14% 0 auto;
  text-shadow: 0 0.05em 0.3em #000a;
  font: 700 clamp(3rem, 16vmin, 9rem) / 1 var(--font-heading);
  color: #ffe9b0;
  animation: land 0.3s ease-out;
}
