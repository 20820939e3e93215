header { grid-column: 1 / -1 }
header, .deadline { display: flex; flex-wrap: wrap; align-items: center; gap: 8px 18px }
.deadline { gap: 6px }
.title { flex: 1 1 280px; min-width: 0 }

.title :global(input) { width: 100%; max-width: 560px; margin-left: -5px }
.title :global(:is(input, .printed-name)) { font: 700 24px/1.15 var(--font-heading) }

select { width: auto; background-color: var(--sheet) }

@media (width < 560px) {
  header { padding-inline: 8px }
  header > :global(label), .deadline { flex-basis: 100% }
  .deadline { align-items: end }
}
