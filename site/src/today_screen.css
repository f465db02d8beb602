.entry { display: grid; gap: 0.25rem }
.entry h3 { margin: 0; font-size: 0.875rem }
.entry .task-title { font-weight: 400; color: var(--primary-text) }
