# Breakers Build an Island

A puzzle on a canvas. You send swells across a coral reef, and their breakers heap its rubble into
an island where terns can nest. Use few swells, and don't bury the living coral.

Point at one of the twelve buttons round the map to see what that swell would do, and click to send
it. On a touch screen, tap once to look and again to send. On a keyboard, the arrows pick a side,
1 to 3 pick a size, and Enter sends. A side view shows why any lane breaks where it does. Undo and
hints are free.

There are twelve charted reefs. The rest, up to `?reef=999999`, grow from their numbers, so an
address can be shared. The browser keeps your best result on each, but not a game that's under way.

    stet run --watch    # serves it at http://127.0.0.1:8080, and needs Node 22.15 or later
    stet prove          # proves the claims
    stet test           # runs the tests, some of them in Chromium

It's written in Stet, whose pages are experimental. It has been tried only in Chromium.

## The rules

These come from SPEC.md.

1. Each lane breaks at the first square whose depth is less than the wave's height.
2. Rubble moves in whole units, and any that's swept off the map is counted.
3. Squares sheltered behind a break are untouched, apart from the rubble that lands there.

The brief left these open.

- Small, medium and large swells are 2, 3 and 4 meters high. A breaker lifts up to 1, 2 or 3 units
  from its square, and drops them together 1, 2 or 3 squares onward, clear over whatever is between.
- A unit of rubble takes a meter off a square's depth, and a square is dry at 0 or less.
- An island is dry squares joined edge to edge. Each reef asks for one of a certain size.
- Rubble that lands on coral buries it, which stops the game until that swell is taken back. That
  holds even if the same swell finishes the island.
- Every swell counts, even one that moves nothing. Par earns three stars, up to two swells more
  earn two, and any other finish earns one.

## What's proved

The claims are in site/src/rules/, and hold for every reef and every swell.

- The three rules above. After a swell, each square holds exactly what it held, less what a breaker
  lifted from it, plus what a breaker dropped on it. Its floor and its coral stay where they were.
- The rubble on the map and the count of what was swept off always add up to what there was at first.
- A square that's at least as deep as the wave is high loses no rubble.
- A game counts as lost exactly when there's rubble on coral. It counts as won only if there's none,
  and there's a joined, dry island of the size asked for. That the *largest* island is found, and so
  that no win is missed, is only tested.
- A game that's over takes no more swells, and one that isn't takes any swell and counts it.
- Fewer swells never earn fewer stars, and recording a result never loses or worsens an earlier one.

## What's only tested

- The figures for each size of swell, by examples and against a plain model of a swell.
- Each charted reef can be finished in par, and a search of every shorter run finds no finish.
- Uncharted reefs can be finished in par, on a sample of their numbers. Their par comes from a search
  that isn't exhaustive, so it can sometimes be beaten.
- Following the hints finishes a charted reef, after a sample of bad openings. Off the charted route,
  a hint may miss a way that exists, or give a longer one than is needed.
- The page itself: the tally, the forecast, the side view, Undo, saving, keys and touch. Tests read the
  canvases' pixels for the depths' colors, the rubble, the arrows and the terns.

No test reads the digits that are drawn on the canvas, listens to the sound, or checks that holding
Enter down presses a button only once.

## The code

All of it is in site/src/.

| Where | What |
|-|-|
| rules/ | The rules, the reefs and the search for hints, with no vars or views. Begin with reef.stet. |
| picture/ | The drawing on the canvases. |
| play.stet, roll.stet | The state of play, and the timing of a swell as it's shown. |
| app.stet and the rest | The views, each with its own style sheet and tests where it needs them. |

It uses Stet's look, icons, dialog, shortcuts and extra/undo. It leaves extra/data_table, since the
three sizes of swell are cards with nothing to sort or filter. It leaves tooltips and toasts, since
the forecast and the hints have to stay in view while the player studies the map.
