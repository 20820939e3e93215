header { grid-column: 1 / -1 }
header, .deadline { display: flex; flex-wrap: wrap; align-items: center; gap: 8px 18px }
.deadline { gap: 6px }
.title { flex: 1 1 280px; min-width: 0 }

.title input { width: 100%; max-width: 560px; margin-left: -5px }
.title input, .printed-name { font: 700 24px/1.15 var(--font-heading) }

label { display: flex; align-items: center; gap: 8px; white-space: nowrap }
label input, select { width: auto; background-color: var(--sheet) }

@media (width < 560px) {
  header { padding-inline: 8px }
  header > label, .deadline { flex-basis: 100% }
  .deadline { align-items: end }
  label { flex-direction: column; align-items: start; gap: 2px }
}

/* A first deadline that isn't a real date stays in its field, but isn't in force. */
input:invalid:not(:focus) { border-color: var(--late); color: var(--late) }
