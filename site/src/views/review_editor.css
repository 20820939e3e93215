.editor {
  display: grid;
  grid-template-columns: minmax(0, 1fr);
  gap: 5px;
  padding: 4px 6px 8px;
  font-size: 12px;
}

.editor > :is(input, select) {
  width: 100%;
  height: 26px;
  min-height: 0;
  padding-block: 0;
  padding-left: 6px;
  font-size: 13px;
}

label { font-size: 12px; font-weight: 400 }

/* Two of the largest amounts wouldn't fit side by side, so they share a column. */
.terms {
  display: grid;
  grid-template-columns: 1fr 36px minmax(74px, auto);
  align-items: center;
  gap: 3px 4px;
}

.terms small { font-size: 11px; color: var(--muted-foreground); text-align: right }
.two-wide { grid-column: span 2 }

.editor :global(:is(.multi-select, .multi-select input, .chip)) { font-size: 12px }
.editor :global(.multi-select input) { flex-basis: 100% }

/* The name is just above, where it can wrap. */
@media print {
  .editor > input { display: none }
}
