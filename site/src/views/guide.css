.guide { width: min(700px, 100vw - 24px); max-width: none }
dl { display: grid; grid-template-columns: auto 1fr; gap: 8px 16px }
dt { font-weight: 700; color: var(--foreground) }
