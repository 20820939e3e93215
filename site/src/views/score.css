.score { flex: none; gap: 0; padding-inline: 8px 2px; font-size: 14px; font-weight: 700 }

.parts { width: min(640px, 100vw - 24px); max-width: none }
h2 { display: flex; align-items: center; gap: 8px }
.part-lines :global(tbody tr:last-child > *), .part-lines :global(td:last-child) { font-weight: 700 }

.sums { display: grid; grid-template-columns: auto 1fr; gap: 6px 16px; font-size: 13px }
.sums dt { color: var(--muted-foreground) }
.sums b { white-space: nowrap }

@media (width < 560px) {
  .part-lines :global(:is(th, td)) { padding-inline: 3px; font-size: 12px; white-space: normal }
  .part-lines :global(td:last-child) { white-space: nowrap }
  .sums { grid-template-columns: 1fr; gap: 2px }
}
