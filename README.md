# Breakers Build an Island

A puzzle on a canvas. You send swells across a coral reef, and their breakers heap its rubble into
an island where terns can nest. Use few swells, and don't bury the living coral.

Point at one of the twelve buttons round the map to see what that swell would do, and click to send
it. On a touch screen, tap once to look and again to send. On a keyboard, the arrows pick a side,
1 to 3 pick a size, and Enter sends. A side view shows why any lane breaks where it does, and P and N
step through the lanes. Undo and hints are free.

There are twelve charted reefs. The rest, up to `?reef=999999`, grow from their numbers, so an
address can be shared. The browser keeps your best result on each, and any game that's under way.

You can also draw a reef of your own, from the Reefs dialog. Pick a tool round the map, and press or
drag over the squares, or use the arrows and Enter. Win a trial of it, and Share gives an address.
Its par is your shortest win, or a higher one that you type.

    stet run --watch    # serves it at http://127.0.0.1:8080, and needs Node 22.15 or later
    stet prove          # proves the claims
    stet test           # runs the tests, some of them in Chromium
    stet test --scripts # also runs those in test/, which drive the built site in Chromium

It's written in Stet, whose pages are experimental. It has been tried only in Chromium.

## The rules

These come from SPEC.md.

1. Each lane breaks at the first square whose depth is less than the wave's height.
2. Rubble moves in whole units, and any that's swept off the map is counted.
3. Squares sheltered behind a break are untouched, apart from the rubble that lands there.

The brief left these open.

- Small, medium and large swells are 2, 3 and 4 meters high. A breaker lifts up to 1, 2 or 3 units
  from its square, and drops them together 1, 2 or 3 squares onward, clear over whatever is between.
- A unit of rubble takes a meter off a square's depth, and a square is dry at 0 or less.
- An island is dry squares joined edge to edge. Each reef asks for one of a certain size.
- Rubble that lands on coral buries it, which stops the game until that swell is taken back. That
  holds even if the same swell finishes the island.
- Every swell counts, even one that moves nothing. Par earns three stars, up to two swells more
  earn two, and any other finish earns one.
- A second click or tap on a swell, within 400 ms of the one that sent it, is ignored. Keys always
  send, however quickly they come, but a key that's held down sends once.
- An address that names no reef opens the first unfinished one, and so does Next reef on the last.
- On a finished reef the tally gives the best beside par. A win is saved as its swell is sent, but
  the tally waits for the ending. So a win that's undone while it rolls still counts, and shows then.
- If the browser's graphics restart, every picture comes back by itself, and the game, the draft and
  Undo are as they were.
- In any window of at least 600 by 480, and on a phone on its side, the whole map, its twelve buttons,
  Undo and the forecast or the ending's card are in view together. In drawing, so are the map and its
  tools. In a small window the rest scrolls beside the map, or below it if the window is upright. A
  name with so many lines that it would push them out of view scrolls in its heading.

Every reef keeps its own game.

- What's kept is the swells that were sent and not taken back, even one that's still rolling. What
  Redo could bring back isn't kept.
- Opening the reef shows at once, with no animation or sound, exactly the game that those swells give
  from its start. Undo steps back through them. A game that buried coral comes back with its card.
- A won game isn't kept. Undoing the win makes it a game under way again.
- A kept game that can't be read, ends in a win, or goes on after it's over is ignored. That reef
  opens fresh, and other reefs keep theirs.
- Each tab plays on by itself, and a reef keeps the game of its latest move. A move is a swell, or an
  Undo, Redo or Restart that changes the game. Opening a reef isn't one.
- With full storage, play goes on, and a message says that it couldn't be saved. The reef next opens
  with the last game that could be.

Shared addresses and saved results rely on these.

- A number always gives the same reef, with the same name, goal and par. An uncharted reef gets its
  goal and par from the search that also gives hints, so that search can't be tuned freely either.
- A win on any reef is saved if it's the best yet, and changes no other reef's result.
- Only a win that's played changes the logbook. Undo, Redo and Restart can't, and nor can opening a
  reef, whatever is kept.
- A saved logbook that has the wrong shape, or a best that isn't a whole number of at least 1, is
  ignored as a whole. The next win begins a new one, and keeps the old text under another key.

### Drawn reefs

There's one draft, which the browser keeps. At first it's "My Reef", with goal 3, an empty par and
every floor 5 meters deep and bare.

- Floors are 1 to 5, and no square starts dry, or with rubble on coral. Such an edit leaves that
  square unchanged, and a sentence names it and says why. A drag edits each square that it crosses once.
- If a click or tap brings up the map, as by closing a dialog, another within half a second and 40
  pixels of it edits nothing. Quick presses on a square that's already in view all count, as do keys.
- The goal is 1 to 63. The name is 1 to 30 characters, trimmed, and a letter with its accents or a
  joined emoji counts as one. The par is 1 to 30, or empty. While a field holds anything else, the
  draft has what it had when that spell of typing began, and a sentence gives it.
- A spell of typing ends at Enter, or on leaving the field. Selecting all of a field's text, and then
  typing, pasting or deleting, begins a new one. Nothing else does, since it can't be told from
  correcting an entry: not typing over part of the text, nor erasing it a key at a time, nor typing in
  a field that's empty. So if an empty par gets 4, Backspace and 31 in one spell, it's empty again.
- Wherever a name is shown, it's cut off just beyond its own lines, which leaves ordinary accents and
  emoji whole. That changes nothing in the name itself.
- Clear brings back the first draft, with its name, goal and empty par. Copy takes the starting map,
  name and goal of the reef that was being played, and never its maker's win, and empties the par.
  No other edit, and no trial, changes the par.
- A drag, a clear, a copy or a spell of typing in one field is one step for Undo. The steps are
  forgotten at a reload, or when another tab changes the draft.
- A trial has no par or stars, and isn't kept. Its hints follow your shortest win, if there is one.
- While the draft has a trial's map and goal, the trial's heading, card and Share use the draft's present
  name and par, even if another tab sets them. Otherwise the trial shares what it began with.
- An open Share dialog follows such a change too, and closes if its reef can no longer be shared.
- A draft can be shared once a trial of its map and goal has been won in at most 30 swells. While
  the par is empty, the shortest such win is the par. A win counts whenever the map and goal are as
  they were, whether by Undo or by hand, and whatever the name and par.
- A par that's lower than your shortest win is kept, and so is the win, but the draft can't be shared
  until you win in that par, or raise or empty it. A sentence says so. Otherwise a friend could get a
  par that nobody can make, against the first of the rules below that must always hold.

A shared address holds the whole reef, any par that was chosen and its maker's win, after a `#`, so no
server sees them.

- It plays like any other reef. Hints from the start follow the maker's win, par can be beaten, and
  Next reef opens the first unfinished numbered reef.
- It says "Its maker chose the par." unless the par is the length of the maker's win, typed or not.
- Addresses with the same map and goal are one reef, with one best and one kept game. Name, par and
  stars follow the address that's open. A drawn reef never counts as a numbered one.
- The Reefs dialog lists each drawn reef that you've shared or sent a swell on, once, latest first,
  with the name and par that it had then. Pressing Share or Copy address counts as sharing, and Redo
  doesn't count as sending. Removing one keeps its best and its game.
- An address is damaged if it can't be read, breaks a limit above, or its swells don't win exactly on
  the last one, or are more than its par. The page says so, and opens the first unfinished reef. One
  that's cut so short that it has lost its `#drawn=` just names no reef.
- Opening an address changes nothing that's saved. With full storage, drawing and sharing still work.

These must always hold.

- Every drawn reef that opens from an address can be won in its par, without burying coral, whoever
  wrote the address.
- An address gives everyone exactly the map, name, goal and par that were shared.
- An address that was shared before par could be chosen keeps its map, name, goal and par, and the
  drafts, wins and lists that were saved then still load.
- Addresses that differ only in par are one reef, with one best and one kept game.
- The name, goal and par that the page gives for the draft are the ones that it has, and that a friend
  gets.
- Opening the drawing screen never changes the draft.
- No reef's play changes another's best or kept game, and a trial changes none.

## What's proved

These hold for every reef and every swell. They're about the rules, and not the page that uses them.
So it's only tested that the page plays the swell that you pressed, shows the right figures and words,
and saves and loads the right thing for the right reef. Nor do the proofs rule out a crash.

Playing:

- Swells follow rules 1 to 3 above, with the heights, lifts and throws that are given there. A square
  loses just what a breaker lifts from it, and gains just what one drops on it. Rubble stays put if the
  water over it is at least as deep as the wave is high.
- However long a game goes on, the rubble on the map and the rubble swept off add up to what there was
  at first. No swell lowers the count of what was swept off, or changes the floor, the coral or the
  goal. Undo, Redo and Restart are only tested.
- A game is lost exactly when there's rubble on coral. Otherwise it's won exactly when there's an
  island of at least the goal's size, so no win is missed. The island that counts is the largest.
- A game that's over takes no more swells. Until then, every swell is taken and counted.
- A forecast is right about where each lane breaks, which coral is buried, which squares become dry,
  how much rubble is swept off, and the island's size. Its total of rubble moved is only tested.
- Par or better earns three stars, up to two swells more earn two, and any other finish earns one.

Results and kept games:

- Only a won game is recorded. Its reef, numbered or drawn, keeps the better of the old result and the
  new, and no other reef's result changes.
- The first unfinished reef is the lowest number with no result.
- A kept game is all the swells that it has had, or none if it's won. Replaying them gives the same
  game, and each position before it. They're ignored exactly when they end in a win or go on after the
  game is over.
- Each reef's game has its own key in storage, which is never the logbook's, and a trial has none. Two
  drawn reefs share a key exactly when their maps and goals are the same.

Drawing and sharing:

- No draft or drawn reef has a floor over 5, or a square that starts dry or with rubble on coral.
- Using a tool on a square is refused exactly when it would break that rule, and then nothing changes.
  It never changes another square or the goal. What each tool does to its own square is only tested.
- Each map and goal keeps its shortest trial win of up to 30 swells, whatever the draft's name and par.
  A draft can be shared exactly when it has such a win, and that win is no longer than any par that was
  chosen. What typing in Name, Goal or Par does to the draft is only tested.
- A trial takes the draft's present name and par while the draft has its map and goal, and otherwise is
  just as it began. No edit to the draft changes a trial's map or goal, or any other reef.
- Every drawn reef that's read from an address can be won in its par without burying coral, whoever
  wrote the address. That par is at most 30. It's the one that was chosen, or else the length of the
  maker's win.
- The code in an address reads back as exactly the map, name, goal, par and win that were put in it.
  That a code from an earlier version of the page still does so is only tested.
- Listing a drawn reef puts it first, once, with its present name and par. Listing or removing one
  leaves the others as they were, in order.

The text in the pictures, though how it's painted is only tested:

- Between swells, and until the terns nest, the map writes each square's depth, or its height above
  the water. That each number sits on its own square is only tested.
- The letter over a square's column and the number beside its row make that square's name, such as C4.
- The side view draws every square of its lane and no other, each with its own name. Their order is
  only tested.

The compiler also checks that just six places write to storage: one each for wins, the kept games, the
draft and the sound's switch, and two for the list of drawn reefs. Only sending a swell reaches the one
for wins, or starts a sound, so Undo, Redo, Restart and opening a reef don't. What the six write, and
under which keys, is only tested.

The claims are in site/src/rules/ and site/src/picture/, with a few in app.stet, kept.stet and
progress.stet.

## What's checked as it runs

- All that's saved is checked each time that it's read. A draft, a list or a set of drawn reefs' bests
  that can't be read is set aside as a logbook is.
- An address's limits are checked, and its win replayed, each time that it's opened. So is a trial's
  saved win. The address's checksum catches a slip in copying, but isn't what stops a forger.
- An uncharted reef is offered only once a search has played a winning game on it. That one turns up
  for every number isn't proved. A run over all 999,987 numbers, which the tests don't repeat, found
  one for each within four tries.

## What's only tested

- That a number keeps its reef. rules/published.txt has all twelve charts and seven uncharted reefs,
  and a digest covers a hundred more. A change that touched only other numbers would be missed.
- Each charted reef can be finished in par, and a search of every shorter run finds no finish.
- Uncharted reefs can be finished in par, on a sample of their numbers. Their par comes from a search
  that isn't exhaustive, so it can sometimes be beaten, as on 27 of reefs 13 to 2012.
- Following the hints finishes a charted reef, after a sample of bad openings. Off the charted route,
  a hint may miss a way that exists, or give a longer one than is needed.
- Saving, by reading back what's stored after wins on a sample of charted and uncharted reefs,
  after a burial, and after the storage was full.
- Undo, Redo, Restart, reloads and the tally's best, against a plain list of swells, and a reload and
  Restart after a thousand swells. Undo holds a copy of each position, so a game of ten thousand
  takes about 240 MB, and a third of a second to open.
- Kept games: on several reefs, in two tabs, damaged by hand, and with the storage full.
- Drawing by clicks, drags, touch and keys, with its Undo, Redo, fields, Clear and Copy, in two tabs and
  with the storage full, and its layout at six sizes from 568 by 320 to 1280 by 800.
- That a double or triple press, by mouse or touch, on each thing that brings up the map edits nothing.
- Typing in Name, Goal and Par, on drawn runs of keys: that typing over is as if Enter came first, and
  that the fields and the refusal give what's saved. Pasting and an input method each have one case.
- That a trial's heading, card and Share dialog follow the draft, on drawn runs of edits in another tab.
- The Par field: what it refuses, what keeps and empties it, its Undo, and a par below the shortest win.
- That three published addresses keep their reefs, two of them from before par could be chosen, and
  that a draft, a win and a list that were saved then still load.
- That an address is refused if it's cut anywhere or forged in any of 23 ways, and that opening one
  saves nothing.
- That sound starts for a swell while it's on, and not while it's off. The test listens at the
  `Speaker` port, so it doesn't hear what Web Audio makes of that.
- The layout on a phone on its side, through a game at each of six sizes from 568 by 320 to 956 by 440.
- The layout at 108 sizes from 600 by 480 to 1920 by 1025, in drawing and in play, with a hint, a long
  forecast, each card and a name of 15 lines. All are at the browser's usual size of text.
- That every canvas has the same pixels after Chromium's graphics have been restarted, on each screen.
- That a name's ink stays on its lines and off other text, and that an ordinary name isn't cut. The test
  reads the screen's pixels at three sizes, and only in the fonts that the machine has.
- That quick presses all count, and that the keys reach every side view that the mouse does.
- The rest of the page: the tally, the forecast, the side view, keys and touch. Tests read the
  canvases' pixels for the depths' colors, the rubble, the arrows and the terns, and for the digits of
  depths from 1 to 5 and of the arrows' badges. They count the side view's blocks as heaps grow,
  and read the letters over the map and the names under the side view.

A test finds ink where a 0 and a +1 should be, but doesn't read them.

## The code

All of it is in site/src/, apart from the scripts in test/, which do what a page test can't.

| Where | What |
|-|-|
| rules/ | The rules, the reefs and the search for hints, with no vars or views. Begin with reef.stet. |
| picture/ | The drawing on the canvases. |
| play.stet, roll.stet | The state of play, and the timing of a swell as it's shown. |
| address.stet | The reef and the screen that the address names. |
| drafting.stet | The state of drawing, with the saved draft. drawing.stet and easel.stet are its views. |
| progress.stet, kept.stet, collection.stet | What else the browser saves: wins, each reef's game, and the list of drawn reefs. |
| app.stet and the rest | The views, each with its own style sheet and tests where it needs them. |

It uses Stet's look, icons, dialog, toasts, shortcuts and extra/undo. It leaves extra/data_table, since
the sizes of swell and the reefs are cards with nothing to sort or filter, and list_keys, which moves
along one axis where the map has two. It leaves tooltips, since the forecast and the hints have to
stay in view while the player studies the map.
