.swatch { background: var(--muted-foreground) }
.swatch.pale { opacity: 0.35 }
.swatch.line { width: 2px; height: 13px; background: var(--late) }

/* The months and the lanes share these columns, so they stay in line however wide a score is. */
.chart {
  display: grid;
  grid-template-columns: 24px 20px 176px minmax(128px, auto) minmax(0, 1fr);
  gap: 0 8px;
}

.chart > .hint { grid-column: 1 / 5; padding-bottom: 2px }
.lanes, .lane { display: grid; grid-template-columns: subgrid; grid-column: 1 / -1 }
.lane > :global(.score) { justify-content: end }

/* The right margin leaves room for a date after the longest bar. */
.months, .track { position: relative; margin-right: 48px }
.months { height: 18px; font-size: 11.5px; color: var(--muted-foreground) }
.months span { position: absolute; translate: -50%; white-space: nowrap; transition: left 0.3s }

.lanes { padding: 0; list-style: none }

.lane {
  align-items: center;
  height: 44px;
  margin: 0;
  border-top: 1px solid var(--rule);
  background: var(--sheet);
  transition: translate 0.4s;
}

.place { font: 700 17px var(--font-heading); text-align: center }
.is-late .place { font: 700 11px var(--font-sans); color: var(--late) }
.name { display: grid; line-height: 1.25 }

.track { align-self: stretch; isolation: isolate }

.month-line {
  position: absolute;
  inset-block: 0;
  border-left: 1px dotted var(--rule);
  transition: left 0.3s;
}

.bar {
  position: absolute;
  top: calc(50% - 10px);
  height: 20px;
  border-radius: 3px;
  font-size: 11.5px;
  line-height: 20px;
  transition: width 0.3s;
}

.bar b { position: absolute; padding: 0 5px; white-space: nowrap }
.to-ground { z-index: 1; background: var(--route); color: var(--on-route) }
.to-ground b { right: 0 }
.to-approval { background: color-mix(in srgb, var(--route) 30%, transparent) }
.to-approval b { left: calc(100% + 2px); padding: 0 3px; background: var(--sheet) }
.is-late .bar { --route: var(--muted-foreground) }
.is-short b { visibility: hidden }

/* Beside the names and scores, a timeline needs about 330px, or else it goes on a line of its own.
   The chart's first four columns, their gaps and the margin after it take 428px, and the padding
   and borders round it take 50px. So it has 326px in a window of 804px. From 900px, app.css puts
   the controls beside it, which take 408px more, and it's back to 338px only at 1224px. */
@media (width < 804px), (900px <= width < 1224px) {
  .chart { grid-template-columns: 24px 20px minmax(0, 1fr) auto }
  .lane { grid-template-rows: 42px 1fr; height: 76px }
  .months, .track { grid-column: 1 / -1 }
}

/* A score would crowd out the name, so it goes on the line below. */
@media (width < 440px) {
  .lane { grid-template-rows: 26px 28px 1fr; height: 90px }
  .name { display: contents }
  .name strong { grid-column: 3 / -1 }
  .margin { grid-area: 2 / 3 }
  .lane > :global(.score) { grid-area: 2 / 4 }
}

/* With no tints to tell them apart, one bar is solid and the other is outlined. */
@media (forced-colors: active) {
  .swatch, .to-ground { forced-color-adjust: none; background: CanvasText; color: Canvas }
  .swatch.pale, .to-approval { border: 1px solid CanvasText; background: none; opacity: 1 }
  .swatch.line { background: Highlight }
}

/* Lanes are moved by their own height, so they all grow with the longest name, on one sheet. */
@media print {
  section { break-inside: avoid }
  .lanes { grid-auto-rows: 1fr }
  .lane { height: auto; min-height: 44px }
}

/* Paper never has the controls beside the chart, so this is just the first of the widths above. */
@media print and (width < 804px) {
  .lane { grid-template-rows: minmax(42px, auto) 33px }
}
