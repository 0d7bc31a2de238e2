# Reviews

## 2027-01-09, at 1433558

Two bugs were found, and both need the save to be cleared or damaged. None was found in ordinary
play. All that follows was seen on the built page, in Chromium.

"The roof cut" saws the cottage's roof from its walls, for $22. "Three crates" also saws the walls
into 30 and 49 kg, and packs each chunk in its own crate, for $158. The save is the text under
`mail-me-a-house` in the browser's local storage.

### Bug 1: the postmaster's packing becomes my best, and earns the star

- **Input.** With no save, make the roof cut, Ask the postmaster, and Finish for me. The bill is
  $122, "With help". Leave the tab open, and clear the site's data in the browser. The page shows a
  whole cottage at $0. Click Undo, and then Mail it.
- **Right answer.** If Undo brings back his packing, it's still "With help", and earns no best and no
  star. README.md says that a helped mailing never changes a best or a star, and that an attempt is
  marked from its start to its end.
- **What happened.** Undo brought back the $122 packing with no mark. After mailing it, the page had
  "Your best: $122" and the cottage's star, through a reload too. It's the same if another tab clears
  the storage, or cuts the save short to `{"job":`.

### Bug 2: one wrong letter in the save loses work or bests, with no notice

- **Input.** Pack three crates and mail them, so that the work and the best are both $158. Make one of
  the changes below in the save, and reload.
- **Right answer.** What's lost is named. README.md says that each work and best is read on its own,
  even from a garbled save, and that "a notice names each work and best that was lost".
- **What happened.** There was no notice in any of these cases.

  | Change | What the page showed |
  |-|-|
  | `"best"` to `"bxst"` | No best. A save that had four bests lost all four. |
  | `"under_way"` to `"under_wxy"` | The whole cottage, at $0 |
  | `"cottage"` to `"cottaje"`, inside `"best"` | No best |
  | `"cottage"` to `"cottaje"`, inside `"under_way"` | The whole cottage, at $0 |
  | `"boxes"` to `"boxxs"`, in the best | No best |
  | `"boxes"` to `"boxxs"`, in the work | The whole cottage, at $0 |

### Known gaps, for the owner to decide

- **Should a note that breaks the rules get a notice?** With three crates, change a shift of `"z":-3`
  to `"z":-7`. In the best, that drops the best without a word. In the work, it unpacks the roof, and
  the bill falls to $118. A shift of 1000 does get a notice. The owner left this "as today", but
  README.md promises a notice for every best that's lost.
- **Should one slip be enough to lose the marks?** README.md allows it where the save then looks like
  an older one. Take the helped $122 from bug 1, drop the colon after `"attempts"`, reload and mail:
  it's a best, with a star. That text is no longer JSON, and still says `"helped":[true]`. A wrong
  letter in `"attempts"`, or in the house's name there, does the same.
- **Should two tabs that save at once lose a move?** Cuts timed for the same millisecond, on two
  different houses, lost one of the two in all eight tries, with no notice. One person is unlikely to
  manage that.

### What was tried, and held

- About 10,800 random steps by mouse and keys, in two tabs and on all four houses, with 121 trims and
  22 mailings. After each, a separate model checked the saved packing cell by cell, and worked out the
  bill. The prices of cuts, rejoinings and trims, Undo after a trim, quotes and bests all agreed.
- The chapel in 66 single bricks. He answers in 0.6 s, or 1.8 s with the processor slowed six times,
  and his 66 moves end at his quote.
- Replacing work and getting it back, a tab that slept, full and blocked storage, keys behind a
  dialog, Caps Lock, and where the second half of a double click lands, for 15 buttons.
- Touch, and windows from 320×568 to 1920×1080. At 320 pixels wide the page overflows by 16. In short
  windows, down to 844×390, a delivery's picture and total could both be seen.
- Four kinds of slip at each character of a real save, given to the save's reader. No slip inside one
  work or best cost another.
