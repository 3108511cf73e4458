textarea { width: 100%; min-height: 0; margin-top: 0.7rem; font-family: ui-monospace, monospace; font-size: 0.85rem; word-break: break-all; resize: none }
footer { display: flex; flex-wrap: wrap; align-items: center; justify-content: end; gap: 0.5rem }
footer p { flex: auto; color: var(--faded-ink) }
