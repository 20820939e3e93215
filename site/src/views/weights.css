section { gap: 6px }

label {
  display: grid;
  grid-template-columns: 108px minmax(0, 1fr) 40px;
  align-items: center;
  gap: 8px;
  font-weight: 400;
}

input { width: 100%; height: 22px; min-height: 0; margin: 0 }
b { text-align: right }

.day-worth {
  display: grid;
  grid-template-columns: 1fr minmax(96px, auto);
  align-items: center;
  margin-top: 4px;
}

/* The look would give each of a label's parts a row of its own. */
label > * { grid-column: auto }
