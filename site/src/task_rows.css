.task-rows { margin-block-end: 0; padding: 0; list-style: none }
li { display: flex; align-items: start; gap: 0.75rem; margin: 0; padding: 0.8rem 1rem }
li + li { border-top: 1px solid var(--border) }
.about { flex: 1; display: grid; grid-template-columns: minmax(0, 1fr); gap: 0.25rem }
.headline { display: flex; align-items: start; justify-content: space-between; gap: 0.75rem }
.about p { margin: 0 }
.latest-note { overflow: hidden; text-overflow: ellipsis; white-space: nowrap }
.latest-note b { font-weight: 600 }
.latest-note :global(svg) { display: inline; margin-right: 0.35rem; vertical-align: -0.2em }

.tick { position: relative; flex: none; display: grid; place-content: center; width: 1.375rem; height: 1.375rem; min-height: 0; padding: 0; border: 1.5px solid var(--input); border-radius: 50%; color: transparent }
.tick:hover, .tick:focus-visible { border-color: var(--success); background: var(--success-soft); color: var(--success) }

/* This gives a finger more to hit than the circle. */
.tick::after { content: ""; position: absolute; inset: -0.625rem }
