.top-bar {
  display: flex;
  flex-wrap: wrap;
  align-items: center;
  gap: 0 24px;
  padding: 4px 16px;
  background: #16283c;
  color: #f4f1ea;
}

h1 { display: flex; align-items: center; gap: 8px; min-height: 38px; font-size: 18px }

.project-tabs {
  flex: 1 1 300px;
  min-width: 0;
  overflow-x: auto;
  border: 0;
  background: none;
  box-shadow: none;
}

.tools { display: flex; gap: 2px }
.tools > :global(button) { color: inherit }
.tools > :global(button:is(:hover, [aria-expanded="true"])) { background: #fff2 }
.alert { grid-column: 1 / -1 }

main {
  display: grid;
  grid-template-columns: minmax(0, 1fr);
  align-items: start;
  gap: 12px;
  max-width: 1900px;
  margin: 0 auto;
  padding: 12px 16px 32px;
}

.controls, .results { display: grid; grid-template-columns: minmax(0, 1fr); gap: 12px }

/* In one column, the recommendation and the ranking come straight after the grid that changes them.
   The three panels that are named here follow, and any other keeps its place in app.stet. */
@media (width < 900px) {
  main { padding-inline: 8px }
  .controls, .results { display: contents }
  main :global(:is(.weights, .stress, .side-by-side)) { order: 1 }
  .top-bar { justify-content: space-between }
  .tools { margin-left: -10px }
  .project-tabs { flex-basis: 100%; order: 1 }
}

/* The grid stays in view, so that an edit far down a column can be seen to move it. The widths at
   which views/ranking.css switches are worked out from these. */
@media screen and (width >= 900px) {
  main { grid-template-columns: 380px minmax(0, 1fr) }
  .controls { position: sticky; top: 12px; max-height: calc(100dvh - 24px); overflow-y: auto }
}

@media print {
  .project-tabs { flex-wrap: wrap; overflow: visible; overflow-wrap: anywhere }
  .project-tabs > :global(*) { flex: initial; height: auto; white-space: normal }
}
