.stage {
  grid-area: stage;
  position: relative;
  container-type: inline-size;
  overflow: hidden;
  border-radius: 18px;
  background: var(--deep);
  box-shadow: 0 10px 30px -12px rgb(11 58 99 / 0.6);
  user-select: none;
}

canvas { display: block; width: 100%; aspect-ratio: 11.5 / 9.5 }
#map { position: absolute; inset: 0 }

/* On a phone the map runs from edge to edge. */
@variant very-narrow {
  .stage { margin-inline: -0.6rem; border-radius: 0; box-shadow: none }
}

/* On a tablet it fills the width, unless style.css leaves it too little height. */
@variant tablet {
  .stage { justify-self: center; height: calc(100cqw * 9.5 / 11.5); max-height: 100%; aspect-ratio: 11.5 / 9.5 }
}

/* In a small window, it stands in the room that style.css leaves for it. */
@variant small-window {
  .stage { position: fixed; inset: 50% auto auto 0.25rem; translate: 0 -50%; width: var(--map-width); margin: 0; border-radius: 12px }

  /* If there's height to spare, it stays level with the tally. */
  @variant over-phone-height { .stage { top: 0.25rem; translate: none } }
}
