/* Each side has a rack, which style.css describes. It lets the pointer through to the map. */
.swells { pointer-events: none }
.from-north { inset: 1.2cqw 0 auto; --turn: 90deg }
.from-south { inset: auto 0 1.2cqw; --turn: -90deg }
.from-west { inset: 0 auto 0 0.8cqw; flex-direction: column }
.from-east { inset: 0 0.8cqw 0 auto; flex-direction: column; --turn: 180deg }

button { gap: 0.6cqw; background: rgb(11 48 84 / 0.6); pointer-events: auto }
:is(.from-west, .from-east) button { flex-direction: column; width: 7cqw; height: 11cqw; font-size: 1.4cqw }
button.hinted { box-shadow: 0 0 0 3px #fff, 0 0 18px 6px var(--gold) }
button:disabled { opacity: 0.25 }

.crests {
  width: var(--crest-size, 3.4cqw);
  height: var(--crest-size, 3.4cqw);
  rotate: var(--turn, 0deg);
  fill: none;
  stroke: currentColor;
  stroke-width: 2.4;
  stroke-linecap: round;
}

@container (max-width: 36rem) {
  span { display: none }
  button { width: 17cqw }
  :is(.from-west, .from-east) button { width: 7.4cqw; height: 16cqw }
  .swells { --crest-size: 5.6cqw }
}
