# Breakers Build an Island

This is a puzzle that you play in a browser. You send swells across a coral reef, and their breakers
heap its rubble into an island where terns can nest. The aim is to use few swells, and never to bury
the living coral. You can also draw a reef of your own, and challenge a friend to it.

It's written in Stet, whose pages are experimental, and it has been tried only in Chromium.

## Win your first reef

You need Stet, and Node 22.15 or later. Run this from the project's top.

    stet run --watch

1. Open <http://127.0.0.1:8080/?reef=1>. This reef, First Light, asks for an island of 3 squares.
2. Point at **Medium** on the west side, at the map's left. The forecast says "It would move 3 units
   of rubble, and grow the island to 3 squares."
3. Click it. The terns nest, and a card says "Built in 1 swell, which is par."

## Draw a reef and share it

1. Press **Reefs**, and then **Draw a reef**. Change the Goal to 1.
2. Pick **Floor 2** and click C3. Pick **Floor 1** and click D3. Pick **+ Rubble** and click C3.
3. Press **Try it**, and send a **Small** swell from the west. The card says "Built in 1 swell. It's
   ready to share."
4. Press **Share**, and then **Copy address**. Whoever opens that address plays your reef, with par 1.

## How to play

The number in a square is its depth in meters. A unit of rubble takes a meter off that, and a square
is dry at 0 or less. An island is dry squares joined edge to edge, and each reef's goal is one of a
certain size.

A swell rolls down every row or column at once, and each of those lanes breaks at the first square
that's shallower than the wave is high. Small, medium and large swells are 2, 3 and 4 meters high.
Their breakers lift up to 1, 2 or 3 units, and drop them together 1, 2 or 3 squares onward, clear over
whatever is between. Rubble that lands on coral stops the game until you take that swell back.

Every swell counts, even one that moves nothing. Par or better earns three stars, up to two swells more
earn two, and any other finish earns one. Undo and hints are free.

On a touch screen, tap a swell once to see its forecast, and again to send it. On a keyboard, the arrows
pick a side, 1 to 3 pick a size, and Enter sends. The page's **How to play** lists the other keys. A side
view shows why any lane breaks where it does.

There are twelve charted reefs, and the rest, up to `?reef=999999`, grow from their numbers. The browser
keeps your best result on each reef, any game that's under way, and one draft of your own.

## The rules

SPEC.md is the owner's brief. These are the rules that it and the rest of this page don't give.

### What must always hold

- A number always gives the same reef, with the same name, goal and par. Uncharted reefs get their goal
  and par from the search that also gives hints, so that search can't be tuned freely.
- A drawn reef's address gives everyone exactly the map, name, goal and par that were shared. Addresses
  and saved data from earlier versions of the page still open as they did.
- Every drawn reef that opens from an address can be won in its par without burying coral, whoever
  wrote the address.
- Addresses with the same map and goal are one reef, with one best and one kept game. A drawn reef never
  counts as a numbered one.
- A win is saved if it's the best yet, and nothing but a win that's played changes a best.
- No reef's play changes another's best or kept game, and a trial changes none.
- The name, goal and par that the page gives for the draft are the ones that it has, and that a friend
  gets.
- Opening a reef, an address or the drawing screen changes nothing that's saved.

### Playing

- A second click or tap on a swell within 400 ms is ignored. Keys always send, but a held key sends once.
- A win is saved as its swell is sent, even if it's undone while it rolls. The tally shows the new best
  beside par once the wave has passed or been undone.
- An address that names no reef opens the first unfinished numbered one. So does Next reef, from the
  last reef or a drawn one.
- In any window of at least 600 by 480, and on a phone on its side, the map, its buttons or tools, Undo
  and the forecast or the card are in view together. The rest scrolls, as does a name that would push
  them out.
- Wherever a name is shown, it's cut off just beyond its own lines, which leaves ordinary accents and
  emoji whole.
- If the browser's graphics restart, every picture comes back by itself, and nothing is lost.

### What the browser keeps

- A reef's kept game is the swells that were sent and not taken back, even one that's still rolling. It
  comes back at once, with no animation or sound, and with Undo but no Redo. A game that buried coral
  comes back with its card, and a won game isn't kept unless the win is undone.
- Each tab plays on by itself, and a reef keeps the game of its latest move. A move is a swell, or an
  Undo, Redo or Restart that changes the game.
- If a kept game can't be read, that reef opens fresh. A draft, a list or a set of bests that can't be
  read is ignored as a whole, and the next save keeps its text under the same key plus `.unread`. One
  best that isn't a whole number of at least 1 spoils its set.
- With full storage, playing, drawing and sharing go on, and a message says that the save failed. A reef
  next opens with the last game that could be saved.

### Drawing

- The first draft is "My Reef", with goal 3, an empty par, and every floor 5 meters deep and bare. Clear
  brings it back. Copy in takes the starting map, name and goal of the reef that was being played, but
  no win, and empties the par. No other edit, and no trial, changes the par.
- A drag edits each square that it crosses once. If an edit is refused, a sentence names the square and
  says why.
- If a click or tap brings up the map, another within half a second and 40 pixels edits nothing. Other
  quick presses all count, as do keys.
- The goal is 1 to 63, and the par is 1 to 30 or empty. The name is 1 to 30 characters once it's trimmed,
  where a letter with its accents or a joined emoji is one. While a field holds anything else, the draft
  has what it had when that spell of typing began, and a sentence says what that is.
- A spell of typing ends at Enter or on leaving the field. Selecting all of a field's text, and then
  typing, pasting or deleting, begins a new one. Nothing else does, since it may only be a correction.
- A drag, a clear, a copy or a spell is one step for Undo. The steps are forgotten at a reload, or when
  another tab changes the draft.

### Trials and sharing

- A trial has no par or stars, and isn't kept. Hints follow your shortest win there, and the maker's win
  on a shared reef.
- While Par is empty, your shortest win is the par. A par that's lower than that win is kept, and a
  sentence says to win in it or raise it before you can share.
- An open Share dialog follows the draft's name and par, and closes if its reef can no longer be shared.
- An address holds the whole reef and its maker's win after a `#`, so no server sees them. Name, par and
  stars follow the address that's open, and par can be beaten. The page says "Its maker chose the par."
  unless the par is the length of that win.
- An address is damaged if it can't be read, breaks a limit, or has swells that don't win exactly on the
  last one and within its par. The page says so, and opens the first unfinished reef. One that has lost
  its `#drawn=` just names no reef.
- Reefs lists each drawn reef that you've shared or sent a swell on, with the name and par that it had
  then. Share and Copy address count as sharing, and Redo doesn't count as sending. Removing a reef from
  the list keeps its best and its game.

## What's proved

`stet prove` proves these for every reef and every swell. They're about the rules, so it's only tested
that the page plays the swell that you pressed, shows the right figures and words, and saves and loads
the right thing for the right reef. Nor do the proofs rule out a crash.

- Swells break, lift and throw as described above. A square loses just what a breaker lifts from it,
  and gains just what one drops on it.
- The rubble on the map and the rubble swept off always add up to what there was at first. No swell
  lowers the count swept off, or changes the floor, the coral or the goal.
- A game is lost exactly when there's rubble on coral. Otherwise it's won exactly when its largest island
  reaches the goal. Every swell is counted until then, none is taken after, and stars are as stated.
- A forecast is right about where each lane breaks, which coral is buried, which squares become dry, how
  much rubble is swept off, and the island's size. Its total of rubble moved is only tested.
- Only a won game is recorded. Its reef keeps the better result, and no other reef's changes. The first
  unfinished reef is the lowest number with no result.
- Replaying a kept game gives the same game, and each position before it. One that can be read is
  ignored exactly when it ends in a win or goes on after it's over. Each reef's game has a key of its own.
- No drawn reef has a floor over 5, or a square that starts dry or with rubble on coral. A tool is refused
  exactly when it would break that rule, and never changes another square or the goal. What it does to
  its own square is only tested.
- Each map and goal keeps its shortest trial win of up to 30 swells, whatever the draft's name and par. A
  draft can be shared exactly when it has such a win, and that win is within any par that was chosen.
- A trial takes the draft's present name and par while the draft has the trial's map and goal, and
  otherwise has those that it began with. No edit changes a trial's map or goal.
- An address's code reads back as exactly what was put in it. Any reef that's read from one can be won in
  its par, which is at most 30, without burying coral.
- Listing a drawn reef puts it first, once. Listing or removing one leaves the others in order.
- Between swells, until the terns nest, the map writes each square's depth. The letters and numbers round
  it make each square's name, and the side view draws and names just its lane's squares. That these are
  painted in the right places is only tested.

The compiler also checks that just six places write to storage, and that only sending a swell records a
win or starts a sound. What those six write is only tested.

## What's only tested

`stet test` runs the tests, some of them in Chromium, and takes several minutes. `stet test --scripts`
also runs those in test/, which drive the built site.

- That a number keeps its reef is tested on the twelve charts and 107 uncharted reefs. That old addresses
  and saved data still open is tested on samples from earlier versions.
- Each charted reef can be won in par, and a search of every shorter run finds no win.
- An uncharted reef is offered only once a search has won it, which is checked on every call. That one
  turns up for every number isn't proved, though a single run over all 999,987 found one for each. Its
  par can sometimes be beaten.
- Following the hints finishes a charted reef after a sample of bad openings. A hint may still miss a way
  that exists, or give a longer one than is needed.
- Undo, Redo, Restart and reloads are compared with a plain list of swells, and tried on a game of a
  thousand. Undo holds each position, so a game of ten thousand takes about 240 MB.
- Saving is tested in two tabs, with damaged text and with full storage. All that's saved is checked each
  time that it's read, and an address's or a trial's win is replayed.
- Drawing is tested by mouse, touch and keys, and typing on generated runs of keys. So are double presses,
  a trial that follows another tab's edits, and addresses that are cut short or forged.
- The layout is measured in over a hundred sizes of window, all at the browser's usual size of text.
- Tests read the canvases' pixels for colors, rubble, arrows, terns, digits and letters, though they find
  only ink where a 0 or a +1 should be. Scripts restart the graphics, and look at where a name's ink falls.
- Sound starts only while it's switched on. No test hears what it sounds like.

## The code

The program is in site/src/. Its claims are in rules/ and picture/, with a few in app.stet, kept.stet and
progress.stet.

| Where | What |
|-|-|
| rules/ | The rules, the reefs and the search for hints, with no vars or views. Begin with reef.stet. |
| picture/ | The painting on the canvases. |
| play.stet, roll.stet | The state of play, and the timing of a swell as it's shown. |
| address.stet | The reef and the screen that the address names. |
| drafting.stet, strokes.stet, typing.stet | The saved draft with its Undo, and the two ways to edit it. |
| progress.stet, kept.stet, collection.stet | The saved bests and wins, kept games, and list of drawn reefs. |
| words.stet | The sentences that the page works out. |
| ../layouts.css, layout.stet | The four layouts and when each applies, and the size of the map's canvas. |
| app.stet and the rest | The views, each with its own style sheet where it needs one. |
| tabs, player, drawer, saves and ruler.tests | The steps that tests share. Each other .tests file has one subject. |

It uses Stet's look, icons, dialog, toasts, shortcuts and extra/undo. It leaves extra/data_table, since
the sizes of swell and the reefs are cards with nothing to sort or filter, and list_keys, which moves
along one axis where the map has two. It leaves tooltips, since the forecast and the hints have to
stay in view while the player studies the map.
