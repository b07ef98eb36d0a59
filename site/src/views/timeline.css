.legend { display: flex; flex-wrap: wrap; gap: .2rem .7rem; color: var(--muted-foreground); font-size: .76rem }
.legend li { display: flex; align-items: center; gap: .3rem }
.key { width: 1.1rem; height: .7rem; border-radius: 3px }

.chart { position: relative; display: grid; gap: 3px; padding: 1.8rem .8rem .7rem 2rem }
.axis { position: absolute; inset: .4rem .8rem .5rem 2rem; pointer-events: none }
.tick, .now { position: absolute; top: 0; bottom: 0 }
.tick { padding-left: .25rem; border-left: 1px solid var(--rule); color: var(--muted-foreground); font-size: .72rem }
.now { top: 1.1rem; z-index: 1; border-left: 2px solid var(--foreground); transition: left .3s }

.lane { position: relative; height: 1.3rem }
.lane::before {
  content: attr(data-table);
  position: absolute;
  right: calc(100% + .5rem);
  color: var(--muted-foreground);
  font-size: .78rem;
  line-height: 1.3rem;
}

.bar {
  position: absolute;
  height: 100%;
  overflow: hidden;
  border-radius: 5px;
  outline: 1px solid var(--sheet);
  font-size: .74rem;
  line-height: calc(1.3rem - 2px);
  text-indent: .35rem;
  text-overflow: ellipsis;
  white-space: nowrap;
  transition: left .3s, width .3s;
}
.bar, .key { border: 1px solid transparent }
.past { background: var(--rule) }
.present { background: var(--teal); color: var(--sheet) }
.future { border: 1px dashed var(--teal); background: var(--sheet); color: var(--teal) }
.cut { border-right: 6px solid #e09a35 }

@media (prefers-reduced-motion) { .bar, .now { transition: none } }
