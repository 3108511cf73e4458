.rules { display: grid; gap: 0.4rem; margin-block: 0.7rem; padding-left: 1.2rem }
.rules li { margin: 0 }

.sizes { display: grid; grid-template-columns: repeat(auto-fit, minmax(12rem, 1fr)); gap: 0.6rem }
.sizes > div { display: block; padding: 0.7rem 0.9rem; border-radius: 10px; background: var(--deep) }
.sizes dt { display: flex; align-items: center; gap: 0.4rem; color: var(--gold); font-weight: 700; --crest-size: 1.4rem }
.sizes dd { margin: 0.2rem 0 0; color: #dff1fb }

.keys { display: grid; gap: 0.3rem }
h3 { margin-top: 0.8rem; font-family: var(--font-heading); font-size: 1.15rem }
.key-list { display: block; columns: 12rem; column-gap: 2rem }
.key-list > :global(div) { display: flex; justify-content: space-between; padding-block: 0.15rem; break-inside: avoid }

.depth-key { grid-area: key; align-self: end; display: flex; overflow: hidden; border-radius: 8px; font-size: 0.78rem; font-weight: 600 }
.depth-key span { flex: auto; padding: 0.25rem 0.5rem; color: #083a52; text-align: center }
.depth-key .on-dark { color: #fff }

@variant short-panel { .depth-key { display: none } }
@media (hover: none) { .keys { display: none } }
