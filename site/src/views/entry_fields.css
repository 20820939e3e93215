.quiet {
  height: auto;
  min-width: 0;
  min-height: 0;
  padding: 2px 4px;
  border-color: transparent;
  background: none;
  box-shadow: none;
  text-overflow: ellipsis;
}

.quiet:is(:hover, :focus) { border-color: var(--input); background: var(--sheet) }

.printed-name { display: none }

@media print {
  .quiet { display: none }
  .printed-name { display: block; overflow-wrap: anywhere; white-space: normal }
}

.numeric {
  width: 100%;
  min-width: 0;
  height: 24px;
  min-height: 0;
  padding: 0 4px;
  border-radius: 4px;
  font-size: 13px;
  text-align: right;
}

/* It's as wide as its amount needs. A browser that can't do that gives it room for the largest. */
.dollars { field-sizing: content; width: auto; max-width: 14ch }

.date { display: flex; align-items: center; gap: 8px; white-space: nowrap }
.date input { width: auto; background-color: var(--sheet) }

/* A first deadline that isn't a real date stays in its field, but isn't in force. */
.date input:invalid:not(:focus) { border-color: var(--late); color: var(--late) }

@media (width < 560px) {
  .date { flex-direction: column; align-items: start; gap: 2px }
}
