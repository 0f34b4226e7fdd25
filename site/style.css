@import "stet/look";

@palette { color: #ffc857; gray: warm }

:root {
  --font-heading: "Iowan Old Style", "Palatino Linotype", Georgia, serif;
}

main {
  display: flex;
  flex-direction: column;
  height: 100dvh;
  background: #0d0b0e;
}

.stage {
  position: relative;
  flex: 1;
  min-height: 0;
}

.tunnel {
  position: absolute;
  width: 100%;
  height: 100%;
}
