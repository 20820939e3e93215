label { display: flex; align-items: center; gap: 8px }
select { width: auto }
.name { display: flex; align-items: center; gap: 8px; min-width: 112px }
.name, .hidden-tip { overflow-wrap: anywhere }
.mix { height: auto; text-align: start }

/* Headings, names and mixes wrap, so that no figure has to. */
.stress-table { background: none; --row-background: transparent }
.stress-table :global(:is(th, td)) { font-size: 13px }
.stress-table :global(thead :is(th, th *)), .name, .mix { white-space: normal }
.stress-table :global(thead th) { background: none; vertical-align: bottom }

@media screen {
  .stress-table :global(tr > :not(:first-child)) { padding-left: 6px }
  .stress-table .mix { justify-content: start; min-width: 136px }
}

/* data_table turns its rows into cards at 48rem. A query can't read a variable, so that's repeated
   here, and stress.tests checks that the two agree. The cards sit two abreast where they fit. */
@container (width <= 48rem) {
  .stress-table :global(tbody) {
    display: grid;
    grid-template-columns: repeat(auto-fit, minmax(min(290px, 100%), 1fr));
    column-gap: 20px;
  }

  .stress-table :global(tbody tr) { align-content: start }
  .stress-table :global(td:not(:first-child)) { padding-left: 140px }
  .stress-table :global(td:not(:first-child)::before) { width: 140px; margin-left: -140px }
  .stress-table .mix { justify-content: center; min-width: 0 }
}

/* On paper the rows never turn into cards, so all eight columns have to fit. */
@media print {
  .stress-table :global(tr > *) { padding-inline: 3px; font-size: 11px; white-space: normal }
  .stress-table :global(tr > :nth-child(4)) { padding-left: 14px }
  .mix { min-width: 0; font-size: inherit }
}
