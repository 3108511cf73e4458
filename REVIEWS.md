# Reviews

## 2027-01-09, of 030bd15

Two bugs, both in drawing. "Steps" and swells such as W2 are as in TICKET.md.

### What was tried

The built site, in Chromium, with key, mouse and touch events. No other browser, no real phone, and
no sound.

- 1,000 random swells and Undos on 25 random maps, against a separate model of the rules. The map, the
  tally, wins, burials and the forecast's words all agreed.
- Double clicks on Remove, the reefs' cards and the ending's buttons, fast keys, and drags that double
  back or leave the map. Reloads, Back, two tabs, a damaged logbook, and storage that was really full.
- 190 addresses with one byte forged and a good checksum, odd reef numbers, and odd names: joined emoji,
  flags, right to left and invisible. Goal 63 with heaps 43 meters high, and phones either way up.

### Bugs

**1. A refused par wipes the par that was just typed, while the page says that it's unchanged.**

- Input: win a trial of Steps by W2. Click Par and type 4, and the page says "It's ready to share, with
  par 4." Without pressing Enter or leaving the field, select the 4 and type 0, 31, 2.5 or "four".
  A pause of three seconds after the 4 makes no difference.
- Right answer: par stays 4. This is the ticket's case 3, which doesn't mention Enter, and it's what
  the page's own sentence says.
- What happened: the page says "The par is unchanged", but the saved par is now empty. Undo and Redo
  are both off, and Share offers "your par of 1". Likewise, 4 and then 30 and one Undo gives an empty
  field, where case 3 asks for 4. Goal does the same: from 2, typing 5 and then 64 says "The goal is
  unchanged" and saves 2.
- The test of case 3 presses Enter after the 4. The ticket's closing note mentions this behavior.

**2. A trial that's open in another tab shares the draft's old par and name.**

- Input: with Steps as the draft and Par empty, press Try it. In a second tab, set Par to 4 and Name to
  "Stairs". In the first tab, win by W1 W1, and press Share on the card.
- Right answer: Stairs, with par 4. There's one draft, a win counts "whatever the name and par", and
  the ticket says that the drawing screen gives the par that a friend will get. It says par 4.
- What happened: the Share dialog offers Steps with par 2, and the address opens with par 2. If Par
  was 1 when the trial began, the card has no Share and says "To share it, win in 1 or raise the par",
  while the second tab says "It's ready to share, with par 4."

### For the owner to decide

Each of these was seen, and may be what you want.

- **A par below the maker's win can't be shared,** though the ticket allows any from 1 to 30. Steps
  with par 1, won by W1 W1, has Share off. README.md gives the reason.
- **A drawing can be lost in one click.** Clear and Copy in don't ask, and a reload forgets their Undo.
  Remove, in Reefs, doesn't ask and has no Undo, though the list may hold the only copy of a reef that
  you made.
- **A move in an older tab replaces a longer kept game.** Open reef 12 in two tabs, send five swells in
  one and then one in the other, and reload the first. It has one swell, and no message.
- **One bad entry hides the whole logbook, with no message.** With a best of 0 written in by hand, the
  other results vanish too. The old text is kept under another key, which the page never offers.
- **A name has no limit in bytes.** A letter with 100,000 accents counts as one character. Its address
  took 26 seconds to open, and after one swell there, the Reefs dialog took 20 seconds from another reef.
  Only a prankster would send one.
- **Enter doesn't send after a click on the map,** or on an Undo that leaves nothing to undo, though a
  swell is still aimed and its forecast shows.

## 2027-01-09, second review, of 4b3e933

Two more bugs, neither in the game's rules. The code hasn't changed since the review above, so its two
still stand.

### What was tried

The built site, in headless Chromium, where the review above hadn't looked. No other browser, no real
phone and no screen reader. These turned up nothing:

- Following the hints to a win after random openings, on 9 charted and 21 uncharted reefs. Each count
  of swells left was right, and no hint took over 0.2 seconds.
- 2,400 random keys, clicks, resizes, Backs and Forwards, most with the waves animated. Nothing crashed,
  and the swell with the focus was always the one in the forecast.
- A tab that comes back from being frozen, or from the Back cache, after another tab has drawn. A reload
  in the middle of a swell, storage that the browser blocks, and 500 drawn reefs, which Reefs lists in
  4 seconds.
- Keys under a dialog, with Ctrl or Caps Lock, and held through a win. A name typed by an input method,
  names with markup or control characters, and pars such as +5, 1e1 and 0x10.
- Sound, measured at Web Audio's output through reef 12: every swell sounds, and none clips. Dark mode,
  forced colors, and windows from 320 by 568 to 2560 by 1440.

### Bugs

**1. The map goes blank, and stays so, when the browser's graphics restart.**

- Input: open reef 12, and make Chromium restart its GPU process, as a driver's reset would. I used
  DevTools' `Browser.crashGpuProcess`. Each canvas gets `contextlost`, and then `contextrestored`.
- Right answer: the map is drawn again, as the side view is. The game can't be played without it.
- What happened: the map is plain blue, with no depths, rubble, coral or forecast, and no message. It
  stays so after a swell, Undo and choosing another reef, though swells still count. The drawing screen
  goes blank too, and clicks on it still edit the draft. A reload brings the map back, and so did
  resizing the window, but a reload loses a trial and the draft's Undo.

**2. In a tall window, a double click on "Draw a reef" edits the draft.**

- Input: in a window of 2560 by 1300, copy in reef 2 and win a trial by S1 W2. Open `/?reef=2`, press
  Reefs, and double-click "Draw a reef", with 150 ms between the clicks.
- Right answer: the drawing screen opens with the draft as it was, ready to share. No square was in view
  to be pressed, and the page drops such a second click elsewhere, as on the ending's card and on Clear.
- What happened: the second click paints I1 with floor 2, and that's saved. Share is off, the page asks
  for a new win, and nothing says that a square changed. Undo mends it, until a reload. It's the same at
  1920 by 1200 and 2048 by 1152, and I2 at 2560 by 1440. At 1920 by 1080 the click misses the squares.

### For the owner to decide

Each of these was seen, and may be what you want.

- **Pinching the map while drawing paints it.** At 390 by 800, spreading two fingers from E4 didn't
  zoom, and changed five squares.
- **A drag whose release never reaches the page goes on painting,** with no button held. I left the
  release out by hand, and didn't see a browser lose one.
- **A pen's first tap sends a swell,** as a mouse's click does, so a pen that can't hover gets no
  forecast. README.md says that on a touch screen the first tap only looks.
- **In a small window, the map doesn't fit.** At 880 by 600, its last three rows, the south swells and
  the forecast are out of view, and pointing at a swell that's partly in view scrolls the page.
- **The letter keys do nothing on a Russian layout.** The Z key, which gives "я", doesn't undo.
