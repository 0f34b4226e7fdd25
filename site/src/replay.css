.replay { display: grid; grid-template-rows: auto 1fr; gap: 0.4rem; min-width: 0 }
.transport { display: flex; align-items: center; gap: 0.6rem }
.transport > :not(p) { flex: none }
.transport p { margin: 0; font-size: 0.8rem; line-height: 1.2 }
.timeline input { width: 100% }
