.due { flex: none }
.note { display: grid; grid-template-columns: auto minmax(0, 1fr); gap: 0.75rem; align-items: start }
.note b { color: var(--foreground); font-weight: 600 }
.note p { margin: 0 }
.repeats :global(svg) { display: inline; margin-right: 0.35rem; vertical-align: -0.2em }
