# Reviews

## 2027-01-09, of 030bd15

Two bugs, both in drawing. "Steps" and swells such as W2 are as in TICKET.md.

### What was tried

The built site, in Chromium, with key, mouse and touch events. No other browser, no real phone, and
no sound.

- 1,000 random swells and Undos on 25 random maps, against a separate model of the rules. The map, the
  tally, wins, burials and the forecast's words all agreed.
- Double clicks on Remove, the reefs' cards and the ending's buttons, fast keys, and drags that double
  back or leave the map. Reloads, Back, two tabs, a damaged logbook, and storage that was really full.
- 190 addresses with one byte forged and a good checksum, odd reef numbers, and odd names: joined emoji,
  flags, right to left and invisible. Goal 63 with heaps 43 meters high, and phones either way up.

### Bugs

**1. A refused par wipes the par that was just typed, while the page says that it's unchanged.**

- Input: win a trial of Steps by W2. Click Par and type 4, and the page says "It's ready to share, with
  par 4." Without pressing Enter or leaving the field, select the 4 and type 0, 31, 2.5 or "four".
  A pause of three seconds after the 4 makes no difference.
- Right answer: par stays 4. This is the ticket's case 3, which doesn't mention Enter, and it's what
  the page's own sentence says.
- What happened: the page says "The par is unchanged", but the saved par is now empty. Undo and Redo
  are both off, and Share offers "your par of 1". Likewise, 4 and then 30 and one Undo gives an empty
  field, where case 3 asks for 4. Goal does the same: from 2, typing 5 and then 64 says "The goal is
  unchanged" and saves 2.
- The test of case 3 presses Enter after the 4. The ticket's closing note mentions this behavior.

**2. A trial that's open in another tab shares the draft's old par and name.**

- Input: with Steps as the draft and Par empty, press Try it. In a second tab, set Par to 4 and Name to
  "Stairs". In the first tab, win by W1 W1, and press Share on the card.
- Right answer: Stairs, with par 4. There's one draft, a win counts "whatever the name and par", and
  the ticket says that the drawing screen gives the par that a friend will get. It says par 4.
- What happened: the Share dialog offers Steps with par 2, and the address opens with par 2. If Par
  was 1 when the trial began, the card has no Share and says "To share it, win in 1 or raise the par",
  while the second tab says "It's ready to share, with par 4."

### For the owner to decide

Each of these was seen, and may be what you want.

- **A par below the maker's win can't be shared,** though the ticket allows any from 1 to 30. Steps
  with par 1, won by W1 W1, has Share off. README.md gives the reason.
- **A drawing can be lost in one click.** Clear and Copy in don't ask, and a reload forgets their Undo.
  Remove, in Reefs, doesn't ask and has no Undo, though the list may hold the only copy of a reef that
  you made.
- **A move in an older tab replaces a longer kept game.** Open reef 12 in two tabs, send five swells in
  one and then one in the other, and reload the first. It has one swell, and no message.
- **One bad entry hides the whole logbook, with no message.** With a best of 0 written in by hand, the
  other results vanish too. The old text is kept under another key, which the page never offers.
- **A name has no limit in bytes.** A letter with 100,000 accents counts as one character. Its address
  took 26 seconds to open, and after one swell there, the Reefs dialog took 20 seconds from another reef.
  Only a prankster would send one.
- **Enter doesn't send after a click on the map,** or on an Undo that leaves nothing to undo, though a
  swell is still aimed and its forecast shows.
