.briefing { grid-area: briefing; display: grid; gap: 0.35rem }
.briefing h2 { min-width: 0; font-family: var(--font-heading); font-size: 1.75rem; line-height: 1.1 }

/* The name wraps round this, so it's the heading that cuts off its ink, and this stands in front. */
.briefing h2 small { position: relative; float: right; margin-top: 0.7rem; background: var(--paper); color: var(--faded-ink); font: 0.85rem var(--font-sans) }
.briefing bdi { display: inline; white-space: pre-wrap }
.briefing p { color: var(--faded-ink) }

.tally {
  display: flex;
  flex-wrap: wrap;
  gap: 0.5rem;
  margin: 0.4rem 0 0;
  padding-block: 0.55rem;
  border-block: 1px solid var(--rule);
}

.tally > div { display: block; flex: 1 }
.tally dt { color: var(--faded-ink); font-size: 0.7rem; font-weight: 700; letter-spacing: 0.08em; text-transform: uppercase }
.tally dd { margin: 0; font: 700 1.6rem/1.2 var(--font-heading); white-space: nowrap }
.tally small { color: var(--faded-ink); font: 0.78rem var(--font-sans) }

.forecast { grid-area: forecast; display: grid; grid-template-rows: auto 1fr; gap: 0.15rem; min-height: 8rem }
.forecast h3 { font-family: var(--font-heading); font-size: 1.15rem }
.forecast strong { color: var(--warning-ink) }
.forecast small { color: var(--faded-ink) }
.advice { padding: 0.3rem 0.6rem; border-radius: 8px; background: #ffe7a8 }
.for-touch { display: none }

@media (hover: none) {
  .for-mouse { display: none }
  .for-touch { display: block }
}

.tools { grid-area: tools; display: flex; gap: 0.4rem }
.tools :global(button) { flex: auto; gap: 0.3rem; padding-inline: 0.3rem; background: var(--paper-light); box-shadow: inset 0 0 0 1px var(--rule) }
.tools :global(button:hover:enabled) { background: #fff }

/* A name with very many lines scrolls, or it would push Undo and the forecast out of the window. */
@variant roomy {
  .briefing h2 { max-height: clamp(5rem, 100svh - 38rem, 12rem); overflow-y: auto }
}

/* In a small window, the reef's name and note give way to what's needed for the next swell. */
@variant small-window {
  .briefing { display: contents }
  .briefing h2 { grid-area: title; font-size: 1.35rem }
  .briefing h2 small { margin-top: 0.3rem }
  .briefing p { grid-area: note }
  .tally { grid-area: tally; gap: 0.3rem; margin: 0; padding-block: 0.2rem }
  .tally dt { font-size: 0.62rem }
  .tally dd { font-size: 1.1rem }
  .tally small { font-size: 0.7rem }
  .tools { gap: 0.25rem }
  .tools :global(button) { font-size: 0.8rem }
  .tools :global(svg) { display: none }
  .forecast { font-size: 0.875rem; line-height: 1.3 }
  .forecast small { font-size: 0.75rem }
  .forecast h3 { font-size: 1rem }
}
