.leaflet { width: min(50rem, 100vw - 1.5rem); max-width: none; background: var(--paper-light); color: var(--ink) }
header { display: flex; align-items: center; justify-content: space-between }
h2 { font-family: var(--font-heading); font-size: 1.6rem }
