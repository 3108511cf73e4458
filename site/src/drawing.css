.particulars { grid-area: briefing; display: grid; gap: 0.5rem }
h2 { font-family: var(--font-heading); font-size: 1.75rem; line-height: 1.1 }
h3 { font-family: var(--font-heading); font-size: 1.15rem }
small { color: var(--faded-ink) }
strong { color: var(--warning-ink) }

.guide { grid-area: forecast; display: grid; gap: 0.15rem }
.guide p { min-height: 2lh }
