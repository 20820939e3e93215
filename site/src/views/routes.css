/* The columns share their rows, so that like sections sit side by side. */
.routes {
  position: relative;
  display: grid;
  grid: repeat(6, auto) / auto-flow minmax(208px, 1fr);
  margin: 0 -16px -14px;
  overflow-x: auto;
}

.route { display: grid; grid-template: subgrid / minmax(0, 1fr); grid-row: 1 / -1; font-size: 13px }
.route + .route { border-left: 1px solid var(--rule) }
.route > :global(*) { padding: 8px 10px; border-top: 1px solid var(--rule) }

.route > header {
  display: grid;
  grid-template-columns: minmax(0, 1fr);
  gap: 4px;
  border-top: 3px solid var(--route);
}

header div { display: flex; align-items: center; gap: 3px }
header :global(:is(.quiet, .printed-name)) { flex: 1; font-size: 14px; font-weight: 700 }
.standing { flex: 1 }
.score-line { flex-wrap: wrap; justify-content: space-between }
.is-winner > header { background: color-mix(in srgb, var(--route) 11%, var(--sheet)) }
.is-winner .standing { font-weight: 700; color: var(--route) }

.figures div { display: flex; flex-wrap: wrap; gap: 0 6px; line-height: 22px }
.figures dt { color: var(--muted-foreground) }
.figures dd { margin-left: auto; white-space: nowrap }
.is-best dd { font-weight: 700 }
.is-best small { font-size: 11px; color: var(--route) }

.leads ul { display: flex; flex-wrap: wrap; gap: 3px; padding: 3px 0 0; list-style: none }

.leads li {
  margin: 0;
  padding: 0 5px;
  border-radius: 3px;
  background: color-mix(in srgb, var(--route) 13%, var(--sheet));
  font-size: 12px;
}

/* Paper can't scroll, so the columns that don't fit take another row. */
@media print {
  .heading-row { break-after: avoid }
  .routes { grid: none / repeat(auto-fit, minmax(194px, 1fr)); overflow: visible }

  /* A shared row doesn't grow when it's split between sheets, so its end would cover the next. */
  .route { display: block; grid-row: auto; box-shadow: 1px 0 var(--rule); break-inside: avoid }
  .route + .route { border-left: 0 }
  header :global(.printed-name) { padding-left: 4px }
  .score-line :global(.score) { padding: 0; background: none; font-size: 12px }
  .score-line :global(.score svg) { display: none }
}
