.preview { display: grid; gap: 0.5rem; padding: 0.875rem 1rem; border-radius: var(--radius); background: var(--muted) }
.preview h3 { margin: 0; font: 600 0.8125rem var(--font-sans) }
.preview h3:not(:first-child) { margin-top: 0.5rem }
