.results { display: grid; align-content: space-between; gap: 0.4rem }
h2 { margin: 0; font: 700 clamp(1.3rem, 4vmin, 1.8rem) / 1.2 var(--font-heading); color: var(--gold) }
p { margin: 0 }
.leaps b { color: var(--leap) }
strong { color: var(--cleared) }

.goals { display: flex; flex-wrap: wrap; gap: 0.2rem 0.7rem; margin: 0; padding: 0; font-size: 0.85rem }
.goals li { display: flex; align-items: center; gap: 0.25rem; margin: 0; color: var(--muted-foreground) }
.goals .met { color: var(--foreground) }

.choices { display: flex; flex-wrap: wrap; gap: 0.3rem }
