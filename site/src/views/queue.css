.groups { display: grid; gap: .7rem; outline: none }
h3 { margin-bottom: .3rem; color: var(--muted-foreground); font-size: .8rem; font-weight: 600 }
.cards { display: grid; gap: .4rem }

.waiting {
  position: relative;
  display: grid;
  grid-template-columns: auto minmax(0, 1fr) auto;
  align-items: center;
  gap: .4rem .6rem;
  padding: .55rem .65rem;
  border-radius: 10px;
}
.summary { display: grid; justify-items: start; line-height: 1.25; overflow-wrap: anywhere }
.check { position: relative }
.facts { grid-column: 1 / -1 }
