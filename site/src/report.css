.report { width: 56rem; max-width: calc(100vw - 1.5rem) }
