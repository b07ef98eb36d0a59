.rules {
  display: grid;
  grid-template-columns: repeat(auto-fit, minmax(min(26rem, 100%), 1fr));
  gap: 1rem;
  max-width: 76rem;
  margin-inline: auto;
}
@media (width >= 60rem) { .rules { grid-template-columns: 1fr 1fr } }
.whole-width { grid-column: 1 / -1 }

.promises { background: var(--teal-wash); border-color: transparent }
.promises ol { display: grid; gap: .25rem; padding-inline-start: 1.3rem }
.priority { display: grid }
form { max-width: none }
.times { display: grid; grid-template-columns: 1fr 1fr; align-items: start; gap: .9rem 1rem }
