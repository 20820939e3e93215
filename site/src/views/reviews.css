.review { margin-inline: -6px; border-radius: 5px; break-inside: avoid }
.review:hover, .is-open { background: var(--paper) }

.review > button {
  display: grid;
  grid-template-columns: minmax(0, 1fr);
  gap: 0;
  width: 100%;
  padding: 3px 6px;
  text-align: left;
}

.title { display: flex; align-items: center; gap: 2px; line-height: 18px }
.title b { flex: 1; font-weight: 600 }

.title :global(svg) {
  flex: none;
  margin-left: -4px;
  color: var(--muted-foreground);
  transition: rotate 0.15s;
}

.is-open .title :global(svg) { rotate: 90deg }
.days { white-space: nowrap }
.waits { font-size: 11.5px; line-height: 15px; color: var(--muted-foreground) }

.track {
  position: relative;
  height: 14px;
  background: linear-gradient(var(--rule) 0 0) center / 100% 1px no-repeat;
}

.span {
  position: absolute;
  inset-block: 3px;
  display: flex;
  gap: 1px;
  overflow: hidden;
  border-radius: 2px;
  transition: 0.3s;
}

.review:not(.is-critical) .span, .pale { opacity: 0.38 }
.first-pass { background: var(--route) }

.correction {
  background: repeating-linear-gradient(135deg, var(--route) 0 2px, var(--sheet) 2px 3.5px);
}

.ground-line { height: 14px; border-left: 1px solid var(--foreground) }
.track .ground-line { position: absolute; transition: left 0.3s }

.legend { --route: var(--muted-foreground) }

/* With no tints, a review that's off the longest chain is outlined, and its hatching is finer. */
@media (forced-colors: active) {
  .span, .swatch { forced-color-adjust: none; --route: CanvasText; --sheet: Canvas }
  .review:not(.is-critical) .span, .pale { opacity: 1 }
  .review:not(.is-critical) .span > *, .pale { box-shadow: inset 0 0 0 1px CanvasText }
  .review:not(.is-critical) .first-pass, .pale { background: none }

  .review:not(.is-critical) .correction {
    background: repeating-linear-gradient(135deg, CanvasText 0 1px, Canvas 1px 3.5px);
  }
}
