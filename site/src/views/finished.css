.finished { margin-top: .9rem }
h3 { margin-bottom: .2rem; color: var(--muted-foreground); font-size: .8rem; font-weight: 600 }
li { position: relative; display: flex; flex-wrap: wrap; align-items: center; gap: 0 .5rem; padding: .35rem .5rem }
li + li { border-top: 1px solid var(--rule) }
.tag { margin-inline-start: auto }
