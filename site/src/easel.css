/* The tools are in two racks, which style.css describes. */
.floors { inset: 1.2cqw 0 auto }
.pieces { inset: auto 0 1.2cqw }

.rack button { gap: 0.9cqw; min-width: 0; background: rgb(11 48 84 / 0.85); white-space: nowrap }
.rack button:hover { border-color: var(--gold) }
i { flex: none; width: 1em; height: 1em; border-radius: 50%; box-shadow: 0 0 0 1px rgb(255 255 255 / 0.7) }

/* The picture has a margin of 1.25 squares on each side. */
.squares {
  position: absolute;
  inset: calc(100cqw * 1.25 / 11.5);
  display: grid;
  grid-template: repeat(7, 1fr) / repeat(9, 1fr);
  touch-action: none;
}

.squares button { width: auto; min-width: 0; height: auto; min-height: 0; padding: 0; border-radius: 1cqw; background: none; cursor: crosshair }
.squares button:focus { outline: 2px solid var(--gold); outline-offset: -1px }

@media (hover: hover) {
  .squares button:hover { box-shadow: inset 0 0 0 2px rgb(255 255 255 / 0.6) }
}

@container (max-width: 36rem) {
  .floors { top: 0.7cqw }
  .rack button { width: 18.4cqw; font-size: 3cqw }
  .pieces button { width: 22cqw; height: 8.4cqw }
}
