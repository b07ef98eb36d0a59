.today {
  display: grid;
  grid-template: "queue floor steps" / 18.5rem minmax(0, 1fr) 19.5rem;
  gap: 1rem 1.1rem;
}

.stale, .clock-behind { margin-bottom: .75rem }
.steps-area { grid-area: steps }
.queue-area { grid-area: queue }
.floor-area { grid-area: floor; display: grid; grid-template-columns: minmax(0, 1fr); align-content: start; gap: .7rem }

@media (width < 78rem) {
  .today { grid-template: "steps floor" auto "queue floor" 1fr / 19rem minmax(0, 1fr) }
}

@media (width < 44rem) {
  .today { grid-template: "steps" "queue" "floor" / minmax(0, 1fr) }
}
