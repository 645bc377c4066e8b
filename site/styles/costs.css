.costs { display: grid; gap: 0.6rem; padding: 1.25rem; background: var(--wash); font-variant-numeric: lining-nums tabular-nums }
.costs small { color: var(--pencil); line-height: 1.4 }
.costs.doubtful small { color: var(--red) }

/* The data table is pared down to a bill, whose headings are only for screen readers. */
.costs :is(div, table, tr, td) { border: 0; border-radius: 0; background: none; box-shadow: none }
.costs thead { position: absolute; width: 1px; height: 1px; overflow: hidden; clip-path: inset(50%) }
.costs :is(tr, td) { height: auto }
.costs td, .costs dl div { padding: 0.22rem 0; font: 400 1rem / 1.4 var(--serif) }

.costs dl { margin: 0; padding-top: 0.5rem; border-top: 1px solid var(--ink) }
.costs dl div { display: flex; justify-content: space-between; gap: 0.5rem }
.costs :where(dt, dd) { margin: 0; color: inherit; font: inherit }
.costs dl .proceeds { display: grid; gap: 0.1rem; margin-top: 0.5rem; padding-top: 0.9rem; border-top: 3px double var(--ink) }
.proceeds dd { font-size: 1.65rem }
.doubtful .proceeds dd { color: var(--pencil) }
