.floor {
  display: grid;
  grid-template-columns: repeat(auto-fill, minmax(max(8.4rem, 22%), 1fr));
  gap: .5rem;
  padding: .5rem;
  border-radius: 14px;
  background: var(--floor);
}

.hint { margin-top: .3rem; font-size: .78rem; text-align: center }

.tile {
  --tone: var(--teal);
  --wash: transparent;
  position: relative;
  display: grid;
  justify-items: center;
  align-content: start;
  gap: .15rem;
  height: 100%;
  padding: .5rem .3rem .3rem;
  border-radius: 10px;
  background: var(--sheet);
  text-align: center;
}
.tile[data-phase=free] { background: none; outline: 1.5px dashed var(--rule); outline-offset: -2px }
.tile[data-phase=guaranteed] { --wash: var(--teal-wash) }
.tile[data-phase=proposed], .tile[data-phase=leaving] { --tone: var(--amber); --wash: var(--amber-wash) }
.tile[data-phase=proposed] { outline: 2px solid var(--amber) }
.tile[data-phase=over] { --tone: var(--red); --wash: var(--red-wash) }

.corners { display: flex; align-items: center; height: 1.3rem; gap: .2rem; width: 100%; padding-inline: .3rem; color: var(--muted-foreground) }
.table-name { margin-inline-end: auto; font-size: .8rem; font-weight: 600 }

.tile > svg { width: min(80%, 9rem) }
.chair { fill: none; stroke: var(--muted-foreground); stroke-opacity: .5 }
.chair.taken { fill: var(--tone); stroke: none }
.top { fill: var(--paper); stroke: var(--rule) }
.track, .elapsed { fill: none; stroke-width: 4.5 }
.track { stroke: var(--rule) }
.elapsed { stroke: var(--tone) }
.notch { stroke: var(--foreground); stroke-width: 1.6; stroke-linecap: round }
text { text-anchor: middle; fill: var(--foreground) }
.left { font-size: 19px; font-weight: 650 }
.unit { font-size: 8.5px; fill: var(--muted-foreground) }

[data-tip] { z-index: 1; position: relative }
.who { overflow-wrap: anywhere }
.shield { margin-inline-start: .2rem; color: var(--violet) }
.state { padding: .1em .5em; border-radius: 1em; background: var(--wash); color: var(--tone); font-size: .76rem; font-weight: 500 }
[data-phase=running] .state, [data-phase=free] .state { color: var(--muted-foreground) }
.next { min-height: 1.4em; font-size: .76rem; overflow-wrap: anywhere }
