@import "stet/look";

/* What the views share is here. Each view's own styles are beside it, in src/views. */
@palette { color: #1f4a75; gray: warm }

:root {
  --font-size: 14px;
  --spacing: 3.5px;
  --radius: 6px;
  --font-heading: "Iowan Old Style", Charter, Georgia, "Liberation Serif", serif;
  --paper: light-dark(#f4f1ea, #161513);
  --sheet: light-dark(#fffefb, #201e1b);
  --rule: light-dark(#ddd7ca, #3d3a34);
  --late: light-dark(#b3202c, #ff8d8d);
  --on-route: light-dark(#fff, #161513);
}

html, body { background: var(--paper); font-variant-numeric: tabular-nums lining-nums }
h1, h2, h3, h4, p, ol, ul, dl, dd { margin: 0 }

dialog h2 { font: 700 21px/1.2 var(--font-heading) }
dialog > * + * { margin-top: 10px }
dialog > .caption { margin-top: 20px }

/* Whatever is inside one of these takes that route's color. */
.route-a { --route: light-dark(#2760ad, #7fb0f0) }
.route-b { --route: light-dark(#b4500e, #f3a061) }
.route-c { --route: light-dark(#0d7565, #5cc9b2) }
.route-d { --route: light-dark(#7a45b0, #c3a0ee) }
.route-e { --route: light-dark(#667012, #bcc75c) }
.route-f { --route: light-dark(#ad3075, #f093c4) }
.route-none { --route: var(--late) }

.panel {
  display: grid;
  grid-template-columns: minmax(0, 1fr);
  gap: 10px;
  padding: 14px 16px;
  background: var(--sheet);
  border: 1px solid var(--rule);
  border-radius: 8px;
}

.caption {
  font: 700 11.5px/1.4 var(--font-sans);
  letter-spacing: 0.07em;
  text-transform: uppercase;
  color: var(--muted-foreground);
}

.heading-row {
  display: flex;
  flex-wrap: wrap;
  gap: 4px 12px;
  align-items: center;
  justify-content: space-between;
}

.hint { font-size: 12.5px; line-height: 1.4; color: var(--muted-foreground) }
.late { color: var(--late) }
.clipped { min-width: 0; overflow: hidden; text-overflow: ellipsis; white-space: nowrap }

.legend, .legend span { display: flex; flex-wrap: wrap; align-items: center; gap: 2px 6px }
.legend { column-gap: 14px }
.swatch { width: 14px; height: 9px; border-radius: 2px }

/* When the focused control is removed, Stet gives the focus to the nearest element round it that
   has a tabindex, so that a screen reader keeps its place. These have tabindex="-1" for just that.
   They aren't controls, and Tab never stops at them, so they have no outline. */
.catches-focus { outline: 0 }

.letter {
  display: inline-grid;
  flex: none;
  place-items: center;
  width: 20px;
  height: 20px;
  border-radius: 4px;
  background: var(--route);
  color: var(--on-route);
  font: 700 12px/1 var(--font-sans);
}

@media print {
  * { print-color-adjust: exact }
  .clipped { overflow: visible; overflow-wrap: anywhere; white-space: normal }
}

@media (prefers-reduced-motion: reduce) {
  * { transition: none !important }
}
