/* The tools float where the swells' buttons do in play, and are sized by the stage's width too. */
.rack { position: absolute; display: flex; justify-content: center; gap: 1cqw }
.floors { inset: 1.2cqw 0 auto }
.pieces { inset: auto 0 1.2cqw }

button { min-width: 0; min-height: 0; padding: 0 }

.rack button {
  display: flex;
  align-items: center;
  justify-content: center;
  gap: 0.9cqw;
  width: 14cqw;
  height: 5.6cqw;
  border: 1px solid rgb(190 225 245 / 0.35);
  border-radius: 1.8cqw;
  background: rgb(11 48 84 / 0.85);
  color: #dff1fb;
  font-size: 1.75cqw;
  font-weight: 600;
  white-space: nowrap;
  touch-action: manipulation;
  transition: background 0.15s, color 0.15s;
}

.rack button:hover { border-color: var(--gold) }
.rack button[aria-pressed="true"] { border-color: var(--gold); background: var(--gold); color: var(--deep) }
.rack button:focus-visible { outline: 2px solid #fff; outline-offset: 2px }
i { flex: none; width: 1em; height: 1em; border-radius: 50%; box-shadow: 0 0 0 1px rgb(255 255 255 / 0.7) }

/* The picture has a margin of 1.25 squares on each side. */
.squares {
  position: absolute;
  inset: calc(100cqw * 1.25 / 11.5);
  display: grid;
  grid-template: repeat(7, 1fr) / repeat(9, 1fr);
  touch-action: none;
}

.squares button { width: auto; height: auto; border-radius: 1cqw; background: none; cursor: crosshair }
.squares button:focus { outline: 2px solid var(--gold); outline-offset: -1px }

@media (hover: hover) {
  .squares button:hover { box-shadow: inset 0 0 0 2px rgb(255 255 255 / 0.6) }
}

@container (max-width: 36rem) {
  .floors { top: 0.7cqw }
  .rack button { width: 18.4cqw; height: 7.4cqw; font-size: 3cqw }
  .pieces button { width: 22cqw; height: 8.4cqw }
}
