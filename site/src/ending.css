.ending {
  grid-area: stage;
  z-index: 1;
  place-self: end center;
  display: flex;
  flex-wrap: wrap;
  align-items: center;
  gap: 0.5rem;
  margin: 0.9rem;
  padding: 0.75rem 1.1rem;
  border-radius: 14px;
  background: var(--paper-light);
  box-shadow: 0 8px 28px rgb(4 24 44 / 0.45);
}

.ending > div { flex: auto; margin-right: 1rem }
h3 { font-family: var(--font-heading); font-size: 1.35rem }
.lost h3 { color: var(--warning-ink) }

.stars { display: inline-flex; color: #b9aa88; font-size: 0.85em; vertical-align: -0.2em }
.stars span { display: flex }
.earned { color: #d98e04 }
.earned :global(svg) { fill: #ffc233 }

/* The card of a game that has come back is there at once. */
@media (prefers-reduced-motion: no-preference) {
  .ending:not(.still) { animation: surface 0.4s ease-out }
}

@keyframes surface { from { opacity: 0; translate: 0 1rem } }

/* On a small map the card would hide squares, so it takes the forecast's place. */
@variant small-map {
  .ending { grid-area: forecast; place-self: stretch; margin: 0; box-shadow: 0 0 0 1px var(--rule) }
  .ending > div { flex-basis: 100% }
}

/* Beside the map in a small window, there's little room to spare. */
@variant small-window {
  .ending { padding: 0.5rem 0.7rem; font-size: 0.875rem }
  .ending > div { margin-right: 0 }
  h3 { font-size: 1.1rem }
}
