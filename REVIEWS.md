# Reviews

## 2027-01-09, at 1433558

Two bugs were found, and both need the save to be cleared or damaged. None was found in ordinary
play. All that follows was seen on the built page, in Chromium.

"The roof cut" saws the cottage's roof from its walls, for $22. "Three crates" also saws the walls
into 30 and 49 kg, and packs each chunk in its own crate, for $158. The save is the text under
`mail-me-a-house` in the browser's local storage.

### Bug 1: the postmaster's packing becomes my best, and earns the star

- **Input.** With no save, make the roof cut, Ask the postmaster, and Finish for me. The bill is
  $122, "With help". Leave the tab open, and clear the site's data in the browser. The page shows a
  whole cottage at $0. Click Undo, and then Mail it.
- **Right answer.** If Undo brings back his packing, it's still "With help", and earns no best and no
  star. README.md says that a helped mailing never changes a best or a star, and that an attempt is
  marked from its start to its end.
- **What happened.** Undo brought back the $122 packing with no mark. After mailing it, the page had
  "Your best: $122" and the cottage's star, through a reload too. It's the same if another tab clears
  the storage, or cuts the save short to `{"job":`.

### Bug 2: one wrong letter in the save loses work or bests, with no notice

- **Input.** Pack three crates and mail them, so that the work and the best are both $158. Make one of
  the changes below in the save, and reload.
- **Right answer.** What's lost is named. README.md says that each work and best is read on its own,
  even from a garbled save, and that "a notice names each work and best that was lost".
- **What happened.** There was no notice in any of these cases.

  | Change | What the page showed |
  |-|-|
  | `"best"` to `"bxst"` | No best. A save that had four bests lost all four. |
  | `"under_way"` to `"under_wxy"` | The whole cottage, at $0 |
  | `"cottage"` to `"cottaje"`, inside `"best"` | No best |
  | `"cottage"` to `"cottaje"`, inside `"under_way"` | The whole cottage, at $0 |
  | `"boxes"` to `"boxxs"`, in the best | No best |
  | `"boxes"` to `"boxxs"`, in the work | The whole cottage, at $0 |

### Known gaps, for the owner to decide

- **Should a note that breaks the rules get a notice?** With three crates, change a shift of `"z":-3`
  to `"z":-7`. In the best, that drops the best without a word. In the work, it unpacks the roof, and
  the bill falls to $118. A shift of 1000 does get a notice. The owner left this "as today", but
  README.md promises a notice for every best that's lost.
- **Should one slip be enough to lose the marks?** README.md allows it where the save then looks like
  an older one. Take the helped $122 from bug 1, drop the colon after `"attempts"`, reload and mail:
  it's a best, with a star. That text is no longer JSON, and still says `"helped":[true]`. A wrong
  letter in `"attempts"`, or in the house's name there, does the same.
- **Should two tabs that save at once lose a move?** Cuts timed for the same millisecond, on two
  different houses, lost one of the two in all eight tries, with no notice. One person is unlikely to
  manage that.

### What was tried, and held

- About 10,800 random steps by mouse and keys, in two tabs and on all four houses, with 121 trims and
  22 mailings. After each, a separate model checked the saved packing cell by cell, and worked out the
  bill. The prices of cuts, rejoinings and trims, Undo after a trim, quotes and bests all agreed.
- The chapel in 66 single bricks. He answers in 0.6 s, or 1.8 s with the processor slowed six times,
  and his 66 moves end at his quote.
- Replacing work and getting it back, a tab that slept, full and blocked storage, keys behind a
  dialog, Caps Lock, and where the second half of a double click lands, for 15 buttons.
- Touch, and windows from 320×568 to 1920×1080. At 320 pixels wide the page overflows by 16. In short
  windows, down to 844×390, a delivery's picture and total could both be seen.
- Four kinds of slip at each character of a real save, given to the save's reader. No slip inside one
  work or best cost another.

## 2027-01-09, at 5676190

This looked where the review above didn't, and mostly at the pictures, the sounds and touch. Two bugs
were found, both in ordinary play. Neither loses work or gets a bill wrong. All that follows was seen
on the built page, in Chromium, where touch, the pen and other keyboards were emulated.

### Bug 3: bricks that run into another chunk can lose their tint, or vanish, once they're turned

- **Input.** With no save, at 1366×768, make the roof cut, hold the roof in a new flat, and Trim and
  pack. Hold the 13 kg chunk in that flat: it's pink all along the front. Click Spin twice.
- **Right answer.** It still lies in the packed tiles, so it's still pink there. README.md says that
  a held chunk's bricks are tinted if any part of them runs into another chunk, and the tint is how
  the player sees what a trim would break off.
- **What happened.** The packed tiles were painted over it. Only the chimney and a corner of one
  gable stayed pink, while the trim still read "Nothing would be left to pack".
- **A whole chunk can vanish.** After the same trim, chisel off the chimney's top brick, hold it in
  the flat, and press Up and Right. Its top shows pink. Spin it twice. It's a cube in the same cell,
  but now no pixel of it shows, though the caption says "It runs into another chunk". It comes and
  goes as you walk round the box, and was missing from 6 of 16 angles.
- **It also happens where a trim is on offer.** In the ticket's case 5, spin the roof twice. The trim
  reads 4 bricks, 8 joints, $16, but the front tile is pink only where it's clear of the packed end.
  Unturned, the overlap is pink too.

### Bug 4: on an upright tablet, one tap takes a chunk out and also turns it

- **Input.** With no save, by touch at 768×1024, make the roof cut, and pack the roof in a new crate.
  With the page scrolled to its top, tap the roof once near the crate's nearest bottom corner, at
  (590, 484) in the window. No button is there.
- **Right answer.** The roof is taken out and held as it lay, and "It fits", as after a tap at
  (590, 440). README.md says that a finger works as well as a mouse.
- **What happened.** The same tap also pressed Roll, which had just appeared under the finger. The
  roof stood on end, with "It sticks out", and a $10 trim on offer. That was so for taps of 30 to 250
  ms, and at 800×1280 too, at (615, 495). A little to the right, the tap presses Raise. Undo puts the
  roof back. It wasn't seen at 360×740, 390×844, 844×390 or 1024×768.

### For the owner to decide

- **Should a pen see a cut's price first?** A finger needs two taps to cut. A pen that doesn't hover,
  and slips one pixel as it taps, made the roof cut at its first tap.
- **Should the keys for walking round work with AltGr or Option?** Many keyboards need one of those
  for `[`, `]`, `{` and `}`. `[` and `{` did nothing with Ctrl and Alt down, and nor did `[` with Alt.
  No other key walks round. With a Cyrillic layout, Ctrl+Z undoes, but the C key doesn't trim.
- **Should a quote outlast an Undo after asking again?** On the untouched cottage, Ask ($129), Show a
  move, Do it, and Ask again ($123). Undo takes back his move, and leaves no quote. README.md says
  that a quote stands while his moves are undone, but this move wasn't part of the newer quote.
- **Are 1,000 steps to undo enough?** After 1,012 moves, Undo stopped 12 short. README.md says that
  the steps last until the page is closed, and gives no limit.

### What was tried, and held

- The amounts in the ticket's eight cases.
- A whole delivery of each house in real time, in windows from 360×640 to 1130×630. The running total
  matched its rows and stayed in sight, and the real tones gave one thud a parcel and one cheer.
- 120 chunks from all four houses, turned, lowered and slid at random in each size of box. Just one
  reached the edge of the picture.
- Two fingers, a canceled touch, the right and middle buttons, a drag that ends outside the picture,
  and Ctrl+C. None cuts or trims.
- Leaving the page and coming Back after another tab's move, dark mode, and forced colors.
