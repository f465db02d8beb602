.timeline { display: grid; gap: 0.75rem; grid-template-columns: minmax(0, 1fr); --names: 10rem }
.lanes { overflow-x: auto }
.lane { display: grid; grid-template-columns: var(--names) repeat(28, minmax(0, 1fr)); min-width: 54rem; border-bottom: 1px solid var(--border) }
.lane > * { grid-row: 1 }

.name { position: sticky; left: 0; z-index: 1; grid-column: 1; display: flex; align-items: center; gap: 0.5rem; min-height: 2.5rem; padding-right: 0.5rem; background: var(--card); font-size: 0.8125rem }
.name > :last-child, .bar { overflow: hidden; text-overflow: ellipsis; white-space: nowrap }

.heading, .day { display: grid; place-content: center; text-align: center; font-size: 0.75rem }
.heading small { font-size: 0.625rem; color: var(--muted-foreground) }
.weekend { background: var(--muted) }
.today { border-radius: 0.375rem 0.375rem 0 0; background: var(--primary) }
.today, .today small { color: var(--primary-foreground) }
b { color: var(--primary-text); font-weight: 600 }

.bar, .swatch { border: 1px solid color-mix(in srgb, currentColor 35%, transparent); border-radius: 0.375rem; background: var(--selected); color: var(--primary-text) }
.bar { align-self: center; margin-inline: 1px; padding: 0.2rem 0.25rem; font-size: 0.75rem; font-weight: 500 }
.uncovered { color: var(--destructive); background: repeating-linear-gradient(135deg, var(--destructive-soft) 0 5px, color-mix(in srgb, var(--destructive) 14%, var(--card)) 5px 10px) }

.legend { --gap: 0.25rem 1.25rem; font-size: 0.75rem }
.legend > span { display: inline-flex; align-items: center; gap: 0.4rem }
.swatch { width: 1.5rem; height: 0.875rem }

@media (max-width: 48rem) { .timeline { --names: 6rem } }
