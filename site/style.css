@import "stet/look";
@import "./layouts.css";

@palette { color: #0f6f95; gray: warm }

:root {
  --paper: #f7f0e1;
  --paper-light: #fffaf0;
  --rule: #ddd0b4;
  --ink: #12344a;
  --faded-ink: #526875;
  --deep: #0b3a63;
  --warning-ink: #b3203f;
  --gold: #ffd166;
  --font-heading: "Iowan Old Style", "Palatino Linotype", Palatino, Georgia, serif;
}

html { background: var(--paper) }

.page {
  min-height: 100dvh;
  padding: 0 1.25rem 1.25rem;
  background: var(--paper);
  color: var(--ink);
}

:where(.page) :is(h1, h2, h3, p) { margin: 0 }

/* A name goes in a <bdi>. A letter may have any number of accents, so its ink is cut off at its own
   lines. If those are set close, it gets a little more room, for ordinary accents, and moves nothing. */
bdi, .briefing h2 {
  --above: max(0px, 0.8em + 1px - 0.5lh);
  --below: max(0px, 0.7em - 0.5lh);
  margin: calc(-1 * var(--above)) -0.1em calc(-1 * var(--below));
  padding: var(--above) 0.1em var(--below);
  overflow: clip;
  overflow-wrap: anywhere;
}

bdi { display: inline-block; max-width: 100% }

/* The map is as large as the window's height allows, and the panel stands beside it. */
.masthead, .game {
  max-width: calc(max(100dvh - 5.25rem, 28rem) * 11.5 / 9.5 + 23rem);
  margin-inline: auto;
}

/* It stands in front of the room that's left over a reef's name. */
.masthead { position: relative; display: flex; align-items: center; gap: 0.25rem; min-height: 4rem }
.masthead h1 { margin-right: auto; background: var(--paper); font-size: 1.6rem }
.masthead [aria-pressed]:not(:hover) { background: none; color: inherit }

.game {
  display: grid;
  grid-template: "stage briefing" auto "stage tools" auto "stage forecast" auto "stage section" auto "stage key" 1fr / 1fr 21.5rem;
  align-items: start;
  gap: 0.9rem 1.5rem;
}

.essentials { display: contents }

@variant narrow {
  .page { padding: 0 0.6rem 1rem }
  .masthead { gap: 0; min-height: 3.25rem }
  .masthead h1 { font-size: 1.15rem }
  .masthead button { padding-inline: 0.7rem }
  .masthead span { display: none }
  .game { grid-template: "briefing" "stage" "forecast" "tools" "section" "key" / minmax(0, 1fr); gap: 0.7rem }
}

/* The forecast's row has room for a long one, so that the map doesn't move under the pointer. */
@variant tablet {
  .game { container-type: inline-size; grid-template: "essentials" "section" "key" / minmax(0, 1fr) }

  .essentials {
    grid-area: essentials;
    display: grid;
    grid-template:
      "briefing" auto
      "stage" minmax(0, 1fr)
      "forecast" minmax(var(--forecast-room, max(8rem, 17.5rem - 20vw)), auto)
      "tools" auto / minmax(0, 1fr);
    align-items: start;
    gap: inherit;
    max-height: calc(100svh - 3.5rem - var(--room-below, 0rem));
  }
}

/* The page's padding leaves room at the left for the map, which stage.css fixes there. */
@variant small-window {
  .page {
    --map-width: min((100svh - 0.5rem) * 11.5 / 9.5, 100vw - 17rem);
    padding: 0 0.6rem 1rem calc(var(--map-width) + 0.85rem);
  }

  .masthead { gap: 0; min-height: 0 }
  .masthead h1 { font-size: 0.85rem; line-height: 1.1 }
  .masthead button { padding-inline: 0.55rem }
  .masthead span { display: none }
  .game { grid-template: "tally" "tools" "forecast" "title" "note" "section" "key" / minmax(0, 1fr); gap: 0.4rem }
}

/* With full storage a message comes with every move, so it's kept to the panel, clear of the swells. */
@variant panel-at-right {
  #notices { inset: auto 0.5rem 0.25rem auto; width: 16rem; margin: 0; translate: none; transform: none; font-size: 0.8rem }
  .toasts { --toasts-inset: auto 0.5rem 0.25rem auto; width: 16rem }
}

/* A rack is a row of buttons that float in the sea round the map: the swells in play, and the tools in
   drawing. They're sized by the stage's width. */
.rack { position: absolute; display: flex; justify-content: center; gap: 1cqw }

:where(.rack) button {
  display: flex;
  align-items: center;
  justify-content: center;
  width: 14cqw;
  height: 5.6cqw;
  min-height: 0;
  padding: 0;
  border: 1px solid rgb(190 225 245 / 0.35);
  border-radius: 1.8cqw;
  color: #dff1fb;
  font-size: 1.75cqw;
  font-weight: 600;
  touch-action: manipulation;
  transition: background 0.15s, color 0.15s, opacity 0.3s;
}

.rack .chosen:enabled { border-color: var(--gold); background: var(--gold); color: var(--deep) }
.rack :focus-visible { outline: 2px solid #fff; outline-offset: 2px }

@container (max-width: 36rem) {
  :where(.rack) button { height: 7.4cqw }
}
