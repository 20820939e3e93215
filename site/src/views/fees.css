section { outline: 0 }
.line { position: relative; display: flex; align-items: center; gap: 2px; min-height: 26px }
.line > :first-child { flex: 1 }
.quiet { margin-left: -5px; font-size: inherit }
.line .amount { flex: none; width: 80px }
.subtotal { padding-right: 5px }

.remove {
  display: grid;
  flex: none;
  place-items: center;
  width: 18px;
  height: 24px;
  color: var(--muted-foreground);
}

@media (hover: hover) {
  .line:not(:hover, :focus-within) .remove { position: absolute; opacity: 0 }
}
