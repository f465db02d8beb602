.news { margin-bottom: 2rem; border-color: color-mix(in srgb, var(--primary) 35%, var(--border)); background: linear-gradient(var(--selected), var(--card) 6rem) }
h2 { font-family: var(--font-heading); font-size: 1.375rem }
article { display: grid; grid-template-columns: minmax(0, 2fr) minmax(0, 3fr); gap: 0.75rem 2rem; padding-top: 1rem; border-top: 1px solid var(--border) }
.about { display: flex; flex-direction: column; align-items: start; gap: 0.375rem }

@media (max-width: 48rem) { article { grid-template-columns: minmax(0, 1fr) } }
