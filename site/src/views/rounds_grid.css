h2 { font: 700 20px/1.3 var(--font-heading) }

.grid { border: 0; border-radius: 0; background: none; --row-background: transparent }
.grid :global(table) { width: 100%; min-width: 0; table-layout: fixed }

.grid :global(:is(th, td)) {
  height: auto;
  padding: 1.5px;
  border: 0;
  background: none;
  box-shadow: none;
  font-size: 13px;
  text-align: center;
}

.grid :global(thead th) {
  font-size: 11.5px;
  line-height: 1.15;
  vertical-align: bottom;
  white-space: normal;
}

.grid :global(tr > :first-child) { width: 82px; text-align: left }
.grid :global(tr > :last-child) { width: 60px; text-align: right }

.cell {
  position: relative;
  display: grid;
  grid-template-columns: 1fr;
  place-items: center;
  align-content: center;
  height: 28px;
  min-height: 0;
  border-radius: 4px;
  background: color-mix(in srgb, var(--route) 16%, var(--sheet));
  color: color-mix(in srgb, var(--route) 80%, var(--foreground));
  font: 600 12px/1 var(--font-sans);
  transition: background-color 0.2s;
}

.cell.is-now { background: var(--route); color: var(--on-route) }
.cell.is-tip { box-shadow: inset 0 0 0 2px var(--route) }

.cell.route-none:not(.is-now) {
  background: repeating-linear-gradient(135deg, var(--rule) 0 1px, transparent 1px 5px);
}

label.cell:hover, .cell:has(:focus-visible) {
  outline: 2px solid var(--foreground);
  outline-offset: -1px;
}

.cell input {
  position: absolute;
  inset: 0;
  width: 100%;
  height: 100%;
  margin: 0;
  border-radius: 0;
  opacity: 0;
  cursor: pointer;
}

.survival.late { font-weight: 700 }

.key { display: grid; grid-template-columns: 1fr 1fr; gap: 4px 14px; padding: 0; list-style: none }
.key li { display: flex; align-items: center; gap: 6px; min-width: 0; margin: 0 }
.marks { display: flex; flex-wrap: wrap; --route: var(--muted-foreground) }
.marks .cell { width: 20px; height: 16px }

.every-desk { display: flex; flex-wrap: wrap; gap: 6px }
.every-desk button { flex: auto }

/* Forced colors take away backgrounds and shadows. */
@media (forced-colors: active) {
  .cell.is-now { forced-color-adjust: none; background: Highlight; color: HighlightText }
  .cell.is-tip { border: 2px solid CanvasText }
  label.cell:hover, .cell:has(:focus-visible) { outline: 2px dotted CanvasText; outline-offset: 0 }
}
