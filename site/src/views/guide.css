.guide { width: min(700px, 100vw - 24px); max-width: none }
h2 { font: 700 21px/1.2 var(--font-heading) }
dl { display: grid; grid-template-columns: auto 1fr; gap: 8px 16px }
dt { font-weight: 700; color: var(--foreground) }
