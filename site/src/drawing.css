.particulars { grid-area: briefing; display: grid; grid-template-columns: minmax(0, 1fr) 3.75rem 3.75rem; gap: 0.5rem }
h2 { grid-column: 1 / -1; font-family: var(--font-heading); font-size: 1.75rem; line-height: 1.1 }
h3 { font-family: var(--font-heading); font-size: 1.15rem }
small { color: var(--faded-ink) }
strong { color: var(--warning-ink) }

label { gap: 0.15rem }
label span { color: var(--faded-ink); font-size: 0.7rem; font-weight: 700; letter-spacing: 0.08em; text-transform: uppercase }
input { width: 100%; min-width: 0; background: var(--paper-light); font-size: 1rem }

/* Where the map gives up height, it's for Try it and Share, since there's no forecast. */
.essentials { --forecast-room: 0rem; --room-below: 5.5rem }

.guide { grid-area: forecast; display: grid; gap: 0.15rem }
.guide p { min-width: 0; min-height: 2lh }

.next-steps { grid-area: section; display: grid; grid-template-columns: 1fr 1fr; gap: 0.4rem; padding-top: 0.8rem; border-top: 1px solid var(--rule) }
.next-steps :is(p, small) { grid-column: 1 / -1; min-width: 0 }

@variant cramped {
  .guide header { display: flex; flex-wrap: wrap; align-items: baseline; column-gap: 0.5rem }
  .next-steps { gap: 0.25rem; padding-top: 0; border-top: none }
}

/* In a small window, the fields stand where the tally does, and the heading gives way. */
@variant small-window {
  .particulars { grid-area: tally; grid-template-columns: minmax(0, 1fr) 3rem 3rem }
  h2 { position: absolute; clip-path: inset(50%) }
  label { gap: 0.1rem }
  label span { font-size: 0.62rem; line-height: 1 }
  input { padding-inline: 0.5rem }
  .guide, .next-steps { font-size: 0.875rem; line-height: 1.3 }
  h3 { font-size: 1rem }
  small { font-size: 0.75rem }

  /* A name keeps the look's usual line height. At 1.3, the room that style.css gives its accents would
     reach the text on the next lines, as test/name_ink.mjs finds. */
  bdi { line-height: 1.43 }
}
