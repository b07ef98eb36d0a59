.steps { display: grid; gap: .5rem; outline: none }

.step { display: grid; gap: .5rem; padding: .8rem; border-inline-start: 4px solid var(--teal) }
.step button { height: auto; min-height: 2.4rem; white-space: normal; overflow-wrap: anywhere }
.over { border-inline-start-color: var(--red) }
.proposal { border-color: var(--amber); background: color-mix(in srgb, var(--amber-wash) 45%, var(--sheet)) }
.proposal button { background: var(--amber); border-color: var(--amber); color: var(--sheet) }
.cost { font-weight: 600 }
.idle, .can-wait, .no-help { display: flex; gap: .6rem; align-items: center; color: var(--muted-foreground) }
.can-wait, .no-help { overflow-wrap: anywhere }

h3 { font-size: 1rem }
small { color: var(--muted-foreground) }

.standings { display: grid; gap: .4rem; margin-top: .5rem; padding: .8rem }
.in-line { display: grid; gap: .4rem; padding-inline-start: 1.3rem }
.in-line small { display: block }
.out-of-line small { text-align: end }
.standings details { border: none; padding-block: 0 }
.out-of-line li { display: flex; justify-content: space-between; gap: .5rem; padding-block: .15rem }
