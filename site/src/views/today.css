.today {
  display: grid;
  grid-template: "queue floor steps" auto "queue timeline timeline" 1fr / 18.5rem minmax(0, 1fr) 19.5rem;
  gap: 1rem 1.1rem;
}

.steps-area { grid-area: steps }
.queue-area { grid-area: queue }
.floor-area { grid-area: floor }

@media (width < 74rem) {
  .today { grid-template: "steps floor" auto "queue floor" 1fr "timeline timeline" / 19rem minmax(0, 1fr) }
}

@media (width < 44rem) {
  .today { grid-template: "steps" "queue" "floor" "timeline" / minmax(0, 1fr) }
}
