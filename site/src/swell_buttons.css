/* The buttons float in the sea round the map, so they're sized by the stage's width. */
.swells { position: absolute; display: flex; justify-content: center; gap: 1cqw; pointer-events: none }
.from-north { inset: 1.2cqw 0 auto; --turn: 90deg }
.from-south { inset: auto 0 1.2cqw; --turn: -90deg }
.from-west { inset: 0 auto 0 0.8cqw; flex-direction: column }
.from-east { inset: 0 0.8cqw 0 auto; flex-direction: column; --turn: 180deg }

button {
  display: flex;
  align-items: center;
  justify-content: center;
  gap: 0.6cqw;
  width: 14cqw;
  height: 5.6cqw;
  min-height: 0;
  padding: 0;
  border: 1px solid rgb(190 225 245 / 0.35);
  border-radius: 1.8cqw;
  background: rgb(11 48 84 / 0.6);
  color: #dff1fb;
  font-size: 1.75cqw;
  font-weight: 600;
  pointer-events: auto;
  touch-action: manipulation;
  transition: background 0.15s, color 0.15s, opacity 0.3s;
}

:is(.from-west, .from-east) button { flex-direction: column; width: 7cqw; height: 11cqw; font-size: 1.4cqw }
button.aimed:enabled { border-color: var(--gold); background: var(--gold); color: var(--deep) }
button.hinted { box-shadow: 0 0 0 3px #fff, 0 0 18px 6px var(--gold) }
button:focus-visible { outline: 2px solid #fff; outline-offset: 2px }
button:disabled { opacity: 0.25 }

.crests {
  width: var(--crest-size, 3.4cqw);
  height: var(--crest-size, 3.4cqw);
  rotate: var(--turn, 0deg);
  fill: none;
  stroke: currentColor;
  stroke-width: 2.4;
  stroke-linecap: round;
}

@container (max-width: 36rem) {
  span { display: none }
  button { width: 17cqw; height: 7.4cqw }
  :is(.from-west, .from-east) button { width: 7.4cqw; height: 16cqw }
  .swells { --crest-size: 5.6cqw }
}
