.side-view { grid-area: section; display: grid; gap: 0.4rem; padding-top: 0.6rem; border-top: 1px solid var(--rule) }
header { display: flex; align-items: center }
h3 { margin-right: auto; font-family: var(--font-heading); font-size: 1.15rem }
canvas { width: 100%; max-width: 30rem; border-radius: 10px }
p { min-height: 2lh }
