.masthead {
  display: flex;
  flex-wrap: wrap;
  align-items: center;
  gap: .25rem 1.5rem;
  padding: .5rem 1.25rem;
  background: var(--sheet);
  border-bottom: 1px solid var(--rule);
}

h1 { display: flex; align-items: center; gap: .5rem; font-size: 1.4rem }
h1 img { width: 1.7rem }

.masthead :global([role=tablist]) { margin: 0; border: none; box-shadow: none }
main :global([role=tabpanel]) { margin: 0; padding: 0 }

.clock { display: flex; align-items: center; gap: .75rem; margin-inline-start: auto }
.clock time { font-size: 1.7rem; font-weight: 650; line-height: 1 }

main { max-width: 110rem; margin-inline: auto; padding: .9rem 1.25rem 3rem }

footer { padding: 0 1.25rem 1.5rem; color: var(--muted-foreground); text-align: center }

@media (width < 44rem) {
  .masthead, main { padding-inline: .75rem }
  .masthead { column-gap: .25rem }
  .masthead :global([role=tablist]) { order: 1; width: 100% }
  h1 { font-size: 1.2rem }
  .clock time { font-size: 1.3rem }
  .clock small { display: none }
}
