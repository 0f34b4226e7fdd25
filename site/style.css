@import "stet/look";

@palette { color: #ffc857; gray: warm }

:root {
  --font-heading: "Iowan Old Style", "Palatino Linotype", Georgia, serif;
}

main {
  display: flex;
  flex-direction: column;
  height: 100dvh;
  background: #0d0b0e;
}

.stage {
  position: relative;
  flex: 1;
  min-height: 0;
}

.tunnel {
  position: absolute;
  width: 100%;
  height: 100%;
  touch-action: none;
  user-select: none;
}

.menu { position: absolute }

.countdown {
  position: absolute;
  inset: 14% 0 auto;
  margin: 0;
  font: 700 clamp(4rem, 22vmin, 10rem) / 1 var(--font-heading);
  text-align: center;
  color: #ffe9b0;
  pointer-events: none;
  animation: land 0.3s ease-out;
}

@keyframes land {
  from { opacity: 0; scale: 1.25 }
}
