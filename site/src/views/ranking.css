.swatch { background: var(--muted-foreground) }
.swatch.pale { opacity: 0.35 }
.swatch.line { width: 2px; height: 13px; background: var(--late) }

/* The right margin leaves room for a date after the longest bar. */
.months, .track { position: relative; margin-right: 48px }
.months { height: 18px; margin-left: 316px; font-size: 11.5px; color: var(--muted-foreground) }
.months span { position: absolute; translate: -50%; white-space: nowrap; transition: left 0.3s }

.lanes { padding: 0; list-style: none }

.lane {
  display: grid;
  grid-template-columns: 24px 20px 176px 64px minmax(0, 1fr);
  align-items: center;
  gap: 0 8px;
  height: 44px;
  margin: 0;
  border-top: 1px solid var(--rule);
  background: var(--sheet);
  transition: translate 0.4s;
}

.place { font: 700 17px var(--font-heading); text-align: center }
.is-late .place { font: 700 11px var(--font-sans); color: var(--late) }
.name { display: grid; line-height: 1.25 }

.track { align-self: stretch; isolation: isolate }

.month-line {
  position: absolute;
  inset-block: 0;
  border-left: 1px dotted var(--rule);
  transition: left 0.3s;
}

.bar {
  position: absolute;
  top: calc(50% - 10px);
  height: 20px;
  border-radius: 3px;
  font-size: 11.5px;
  line-height: 20px;
  transition: width 0.3s;
}

.bar b { position: absolute; padding: 0 5px; white-space: nowrap }
.to-ground { z-index: 1; background: var(--route); color: var(--on-route) }
.to-ground b { right: 0 }
.to-approval { background: color-mix(in srgb, var(--route) 30%, transparent) }
.to-approval b { left: calc(100% + 2px); padding: 0 3px; background: var(--sheet) }
.is-late .bar { --route: var(--muted-foreground) }
.is-short b { visibility: hidden }

@media (width < 740px), (900px <= width < 1160px) {
  .months { margin-left: 0 }
  .lane { grid-template: 42px 1fr / 24px 20px minmax(0, 1fr) 64px; height: 76px }
  .track { grid-column: 1 / -1 }
}
