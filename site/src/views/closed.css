.closed { display: grid; grid-template-columns: 22rem minmax(0, 1fr); align-items: start; gap: 1.25rem }
.review { grid-template-columns: minmax(0, 1fr) }

.figures { display: flex; flex-wrap: wrap; gap: .5rem }
.figures > div { display: block; flex: auto; padding: .7rem .8rem }
dt { color: var(--muted-foreground); font-size: .82rem }
dd { font-family: var(--font-heading); font-size: 1.5rem; font-weight: 650 }

@media (width < 56rem) { .closed { grid-template-columns: minmax(0, 1fr) } }
