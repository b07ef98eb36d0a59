.setups { display: grid; grid-template-columns: repeat(auto-fill, minmax(15rem, 1fr)); gap: .6rem; margin-top: .75rem }
.setup { display: grid; gap: .5rem; padding: .7rem; border-radius: 10px; background: var(--paper) }
.seats { min-width: 3.6rem; text-align: center }

/* The card's own heading already names the table. */
.setup :global(legend) { position: absolute; clip-path: inset(50%) }
.setup :global(fieldset .row) { flex-direction: column; align-items: start; gap: .2rem }
