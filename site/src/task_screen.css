/* The holders are stops along a line. */
.journey { margin-block-end: 0; padding: 0 0 0 0.3rem; list-style: none }
.journey li { position: relative; display: grid; gap: 0.25rem; margin: 0; padding: 0 0 1rem 1rem; border-left: 2px solid var(--border) }
.journey li:last-child { padding-bottom: 0; border-color: transparent }
.journey li::before { content: ""; position: absolute; left: -7px; width: 12px; height: 12px; border-radius: 50%; background: var(--primary) }
.journey li.uncovered::before { background: var(--destructive-fill) }
.journey b { font-size: 0.8125rem; font-weight: 600; line-height: 1 }
