.entry { display: grid; gap: 0.25rem; padding-top: 0.75rem; border-top: 1px solid var(--border) }
.entry h3 { display: flex; flex-wrap: wrap; justify-content: space-between; column-gap: 0.5rem; margin: 0; font-size: 0.875rem }
.entry h3 small { font-weight: 400; color: var(--muted-foreground) }
.entry .task-title { font-weight: 400; color: var(--primary-text) }
