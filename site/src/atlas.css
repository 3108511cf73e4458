.atlas {
  display: grid;
  grid-template-columns: repeat(auto-fill, minmax(min(9.5rem, 40%), 1fr));
  gap: 0.9rem;
  padding: 0;
  list-style: none;
}

.atlas li { position: relative; margin: 0 }
.atlas a { display: grid; color: inherit; text-decoration: none }
.atlas strong { min-width: 0; margin-top: 0.3rem }
.atlas small { display: flex; align-items: center; justify-content: space-between; color: var(--faded-ink) }

canvas { width: 100%; aspect-ratio: 11.5 / 8; object-fit: cover; border-radius: 10px; transition: scale 0.15s }
a:hover canvas { scale: 1.03 }
[aria-current] canvas { box-shadow: 0 0 0 3px #f0a91c }

header, footer { display: flex; flex-wrap: wrap; align-items: center; justify-content: space-between; gap: 0.5rem }
p { color: var(--faded-ink) }

.drawn { display: grid; gap: 0.5rem; padding-top: 0.8rem; border-top: 1px solid var(--rule); outline: none }
.drawn h3 { font-family: var(--font-heading); font-size: 1.25rem }
.drawn .atlas { margin: 0 }
.remove { position: absolute; inset: 0.3rem 0.3rem auto auto; border-radius: 50%; background: var(--paper-light) }
