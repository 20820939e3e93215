.line { display: flex; align-items: center; gap: 2px; min-height: 26px }
.line > :global(:is(:first-child, .printed-name)) { flex: 1 }
.line :global(.quiet) { margin-inline: -5px 20px; font-size: inherit }
.line .amount { flex: none; min-width: 80px }
.subtotal { padding-right: 5px }

/* The name makes room for this button, which mustn't move as it appears or a click would miss it. */
.remove {
  display: grid;
  flex: none;
  place-items: center;
  width: 18px;
  height: 24px;
  margin-left: -20px;
  color: var(--muted-foreground);
}

@media (hover: hover) {
  .line:not(:hover, :focus-within) .remove { opacity: 0 }
  .line:not(:hover, :focus-within) :global(.quiet) { margin-right: 0 }
}

@media print {
  .line { gap: 6px; break-inside: avoid }
  .remove { display: none }
}
