.party-button { position: static; padding: 0; font-weight: 650; text-align: inherit; overflow-wrap: anywhere }
.party-button::after { content: ""; position: absolute; inset: 0; border-radius: 10px }
.party-button:hover::after { box-shadow: inset 0 0 0 1.5px var(--teal) }

.party { width: min(34rem, 100vw - 1.5rem); max-width: none }
.title { display: flex; align-items: center; gap: .6rem; margin-bottom: .6rem }
.title h2 { flex: 1; margin: 0; font-size: 1.5rem; overflow-wrap: anywhere }

.slip {
  display: grid;
  gap: .45rem;
  margin-block: .9rem;
  padding: 1rem 1.1rem;
  border: 1.5px dashed var(--rule);
  border-radius: 6px;
  background: var(--paper);
}
.slip small { color: var(--muted-foreground) }
.slip h3 { font-family: var(--font-heading); font-size: 1.3rem; line-height: 1.25 }

.actions { display: grid; gap: .5rem }
.actions .row:empty { display: none }
.choice { display: grid; grid-template-columns: 11.5rem 1fr; align-items: center; gap: .75rem }

@media (width < 32rem) { .choice { grid-template-columns: 1fr; gap: .15rem } }

@media print {
  .staff-only, .title button { display: none }
  .slip { font-size: 1.2rem }
}
