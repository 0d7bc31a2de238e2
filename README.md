# Mail Me a House

Mail Me a House is a puzzle in a web page. You break a small brick house into chunks, turn them to
fit postal boxes, and mail it to the next town. Every box costs postage, and every broken joint
costs mortar. The parcels land by parachute, the house goes up again, and your bill is laid beside
the postmaster's. There are four houses, and he can be beaten on each.

It's written in Stet, whose pages are experimental. It has only been tried in Chromium.

## Mail your first house

Run `stet run --watch` in this folder, and open http://127.0.0.1:8080. That needs Node 22.15 or
later. The page opens on Wren Cottage, with the saw in your hand.

1. **Saw off the roof.** Point at the top of the front wall, just under the eaves, until the caption
   reads "Saw off 25 bricks: 11 joints, $22". Then click.
2. **Saw the walls in two.** Point just left of the foot of the door, until the caption reads "Saw
   off 10 bricks: 8 joints, $16", and click. The shelf under the house now has three chunks.
3. **Pack each chunk.** Click New crate, then the 33 kg chunk, and then Pack it. Do the same for the
   30 kg chunk and the 49 kg one.
4. **Click Mail it.** Three crates cost $120 and 19 joints cost $38, so your bill is $158 against
   the postmaster's $129. You can then watch his packing, or repack for less.

The chisel breaks off any bricks that you chalk, and Rejoin takes a cut back. Turn and drag a chunk
until it fits, or press Find a fit, and click a packed chunk to take it out. Drag a picture to walk
round it. "How to play" on the page has the rest, and lists the keys.

## The rules

What the brief in SPEC.md left open was decided here or by the owner.

### What must always hold

- Every brick travels in exactly one box.
- Each chunk is joined face to face.
- The bill is the postage, plus the number of broken joints times their price.
- The score to beat comes from a complete, legal packing.
- A quote is the bill of a complete, legal packing that keeps your cuts and packed chunks, and
  following the postmaster's moves ends at exactly that bill.
- A helped mailing never changes a best or a star.
- A trim adds to your bill exactly the price that it gave, plus the postage if the box is new.
- One Undo brings back your work and your bill just as they were before a trim.
- Packed bricks never hide a held chunk's tint, even from in front of it. Only the chunk's own bricks
  can.
- No work or best is lost to one wrong letter in the save without a notice.

### Cutting

- Two bricks that lie face to face have one joint, however much face they share. Doors, windows and
  roof tiles count as bricks. Lifting a house off the ground is free.
- A joint is broken if its bricks are in different chunks, even side by side in one box. It costs
  from $1 to $4, depending on the house.
- An aimed cut, or chalk, gives its price and lists each piece that it would make, with its measures,
  its weight and its cheapest box. Past six pieces, those that read alike are counted together.
- Chalk isn't saved. It goes when the tool or the house is changed, a chunk is picked up or a move is
  made.
- When the plot is empty, its caption says that everything is packed.

### Packing

- A chunk can be turned in any of 24 ways, but not mirrored. It needs nothing to stand on in its
  box, and no way in, so other chunks may shut it in. A sloping tile takes up its whole cells.
- A box is paid for once there's something in it. A packed box gives its weight and its limit.
- A chunk that's too large for the box can be slid, raised and lowered until one end or the other is
  flush with a wall, the floor or the rim. One that's too tall keeps its height as it slides.
  Picking it up, turning it or opening another box centers it, and one that's too tall then stands
  on the floor. The view follows a chunk that's lowered through the floor.
- Saved work, and a reopened best, open on their first packed box.
- Through Undo, Redo and another tab's move, the open box stays open, whatever its number becomes. If
  it has gone, a new box of its size opens. A box is known by its chunks, so it counts as gone if all
  of them were taken out while the tab slept or had another house open.

### Trimming

- A held chunk's bricks are tinted if any part of them sticks out of the box or runs into another
  chunk. While some are, Trim and pack gives the bricks that would come off, the joints that would
  break, and their price. Pack it and Find a fit never trim.
- A trim breaks off just the tinted bricks, which stay on the plot, and packs the rest in the open
  box, just where it's held. If the rest falls into several chunks, they're all packed. What was in
  the box doesn't move. Afterward that box is open, and nothing is held.
- It's disabled if every brick is tinted, or if the rest would be too heavy for the box. Then it
  gives the reason in place of the price.
- While a chunk is too heavy but can be trimmed, the caption gives what the rest of it would weigh.

### Mailing

- A house can be mailed once every brick is packed. Your best is your cheapest unhelped mailing of
  that house, and it earns a star if it's under the score to beat.
- The score to beat is the postmaster's bill. His packing is the best that a short search finds, and
  not the best that there is.

### Undo, Start over and Reopen

- Each house has its own steps to undo. Undo keeps the last 1,000, until the page is closed or
  reloaded.
- Start over and Reopen each begin a new attempt. That's a step to undo, unless it changes neither
  the work nor the "With help" mark.
- They ask first, naming the house and its bill, unless no joint is broken and nothing is packed, or
  the work is just that house's best packing, box for box. Keeping the work leaves everything as it
  was. If another tab changes that house's work or its best, the question closes and replaces
  nothing.

### The postmaster's quotes

- He can be asked while anything is on the plot, and answers within three seconds. He may cut what's
  loose, fill your boxes and start new ones. Asking changes nothing else, and isn't a step to undo.
- On an untouched house he quotes the score to beat. Otherwise he's never dearer than giving each
  loose chunk its own cheapest box, if each has one, and a last chunk that fits one of your boxes
  costs nothing more. Asking again never raises a quote that stands.
- A quote stands while his moves are made, undone or redone, through reloads and in every tab. Any
  other change to that house's work withdraws it, even while he thinks. A look at another house
  doesn't, and nor does a Start over that leaves the work as it is. Undoing a move from before the
  latest quote may withdraw it.
- By hand, his moves have to be made in his order. A chunk may be turned another way, if it fills
  the same cells of the same box, and a trim counts if it comes to just his next moves. Taking his
  move back with Rejoin, or by taking the chunk out, is another change.
- He'll show his moves, make them one by one, or make them all. Do it makes the move as he showed
  it, wherever the chunk is held by then.
- A shown move stays, in that tab, until the work changes or another house is opened, so its cut can
  be copied with the chisel. If other bricks hide it, it glows through them.

### Help

- An attempt is marked "With help", from its start to its end, once he has shown or made a move in
  it. A quote alone isn't help, and a trim never is.
- Work that Undo or Redo brings back has the mark that it had, even if the save has since been cleared
  or damaged. Your own work stays yours.
- Work in an undamaged save from before there were marks is unhelped.

### The save, and other tabs

- The browser keeps your work and your best packing of each house.
- Tabs share the work on each house, and another tab's move is a step to undo. If a tab has slept
  through such a move, its next one is set aside, and it shows the house as it now stands.
- A browser has no lock on what it saves, so of two tabs' moves within a few milliseconds, one may be
  lost.

### A damaged save

- Each house's work, each house's best and the choice of house are read on their own, even from a
  save that's garbled or cut short.
- A work or a best is sound only if it's just what the page would write for a legal packing, under
  the names that the page uses. Damaged work keeps what can be read and is legal, a damaged best is
  dropped, and a damaged choice of house opens the cottage.
- A notice names each damaged work and best, or says that all four houses start afresh. Where the
  damage hides whether a house had one, it's named too. The notice stays, through reloads and in
  every tab, until it's dismissed.
- Work whose mark is put in doubt is kept, and counts as helped. A saved quote that's damaged or no
  longer true is dropped. Neither gets a notice.
- Damage that leaves a save which the page could have written can't be found, and gets no notice.
  That includes a changed digit that gives another legal packing, and a work, a best or the marks
  being removed whole.
- The damaged text is set aside in the browser at the next save, and isn't offered.

### Controls, windows and sound

- A finger or the keyboard works as well as a mouse, and a pen counts as a mouse. A tap never presses
  a button that wasn't there when the finger came down.
- Letter keys need a Latin layout, and the keys for walking round don't work with Alt, AltGr or
  Option. A focus ring goes round a control or a picture, and never round the page.
- Where the bill is below the pictures, as on a phone, a bar at the foot of the window keeps your
  bill, the score to beat and the postmaster in sight. A shown move scrolls its picture into sight.
- All through a delivery, the picture, the newest charge and the total are in sight. Earlier charges
  scroll up out of the way. A window under about 620 pixels high may still have to be scrolled.
- A move that leaves more joints broken cracks, and a trim cracks just once. Other moves and landing
  parcels thud, and a finished delivery cheers. With the sound off nothing plays, though a noise that
  has begun dies away.

## What's proved, and what's only tested

The statements marked as proved hold for any house and any series of moves. They're about the game's
rules, and the page that uses those is only tested. That includes whether each click reaches the
right rule with the right bricks, whether the answer is shown, and whether the browser keeps the save
and gives it back. The proofs take the tables of boxes and materials as given, and say nothing about
a step that stops with an error or never ends.

A *shipment* is a packing that leaves nothing on the plot.

### Bricks, cuts and boxes

These are proved:

- No cut, rejoining, packing or unpacking loses, doubles or makes up a brick, or changes the house.
  In a shipment, each of the house's bricks is in exactly one box, once.
- However a chunk's bricks are divided in two, a brick on one side shares some of a face with one on
  the other.
- A chunk is turned as one piece, and never mirrored. That doesn't change a brick's size, or which
  bricks touch or overlap.
- A house starts with every joint whole. A cut breaks the joints on the plot between the chosen
  bricks and the rest, and no others. The bill goes up by just the joints that were counted
  beforehand, at the house's price.
- Rejoining mends all the joints between the chosen chunks and no others, and breaks none.
- Nothing sticks out of a box, no two chunks overlap, and the weight is within the limit. A brick
  weighs its cells times its material's weight. A chunk that meets those conditions is never refused,
  and the reason for a refusal is a true one. No box is empty.
- Packing puts the chosen chunk in the chosen box, turned and placed as asked. Unpacking brings the
  chosen chunk, or all of a box's, back to the plot whole. Neither moves anything else.
- After a change, the box that's found in the open box's place has its size, and is either new or has
  one of its chunks.

These are only tested:

- The blueprints are read rightly, the saw takes off the right bricks, and the words for a cut's
  pieces, its price and a rejoining's refund are true.
- Find a fit finds a place whenever there is one, and a chunk is packed just as it was held.
- A chunk that's too large moves as far as it should, and even a whole house stays in the picture, as
  it's first seen.
- The open box stays the same one whenever that's still there.

### Trims

These are proved:

- A held brick counts as tinted just when part of it is outside the box or in another chunk. A trim is
  offered just when there's such a brick.
- It's disabled just when no brick would be left or the rest is too heavy. Then it gives the true
  reason and the true excess weight, and changes nothing. Otherwise it gives the rest's true weight.
- A trim leaves just the tinted bricks on the plot, and puts the rest in the open box, as they were
  held. Nothing else moves, nothing is held afterward, and no new attempt begins. That the rest fits
  is checked at each trim, which would otherwise stop with an error and change nothing.
- It breaks as many joints as it said, and adds to the bill exactly the price that it gave, plus the
  postage if the box is new. One Undo brings back the work just as it was, and so its bill.

These are only tested:

- A trim that's offered always goes in the box, gives the right count of bricks, leaves its box open
  and never counts as help. Trims in long random games are audited cell by cell.
- Packed bricks never hide the tint, which is tried in all 24 turns and from random angles.

### Bills and scores

These are proved:

- A house has one joint for each pair of bricks that touch, and no others. The bill is the postage
  of each box, plus the price of each joint whose bricks aren't in one chunk.
- The score to beat and your best are the bills of shipments of that very house, whatever the search
  did or the browser saved. Both are checked for leftover chunks each time that they're read, and a
  saved best that has one is ignored.
- After an unhelped mailing, that house has a best that's no dearer than the mailing. Recording a best
  replaces only a dearer one, and changes no other house's.
- A delivery lists just the shipment's parcels. What's been paid is never more than the bill, and is
  the bill once every parcel has come and every joint is mended.

These are only tested:

- Nothing else changes or loses a best, and a delivery keeps to its timetable.
- The postmaster finishes each house, and a longer search beats him. A separate audit checks his
  packings and quotes cell by cell, and works out their bills in its own way.

### Quotes and help

These are proved:

- A quote is the bill of a shipment of the same house. Every joint that you broke is still broken in
  it, and every chunk that you packed lies as it did. Its moves, made in order, end at that shipment.
  That his moves finish the house is checked each time that he's asked.
- A saved quote is offered only if it's true of your work as it stands, and at the total that he gave.
  A move either leaves it true or withdraws it.
- A quote is saved only if the work hasn't changed, and that changes no work, mark or best.
- Marking an attempt "With help" marks no other. Saving a move loses no mark, and adds none but the
  one that the tab has for that work. A tab that takes in the save's marks keeps those that it had.
- The rule for mailing records nothing if the tab or the save says that the attempt was helped.

These are only tested:

- His help really marks the attempt, the mark lasts, a best is set in no other way, and a star follows
  the best. So "a helped mailing never changes a best or a star" is only proved in part. Marks are
  compared with a plain model through random play in two tabs, while the save is cleared and damaged.
- He always finds a quote, at the prices that the rules promise, and Do it and Finish for me make just
  his moves.
- A quote stands through his moves, Undo and Redo, and other changes withdraw it.

His speed was measured by hand. With the chapel in 66 single bricks he takes about 0.3 seconds of
work, in 100 rounds between which the page goes on. He stops after 1.5 seconds on a slower device,
which no test checks.

### Keeping your work

These are proved:

- A move is saved just when it starts from the work that's saved for that house. That changes no
  other house's work, and no best.
- Start over and Reopen go ahead without a yes only if the work has no broken joint and no box, or is
  the same as your best.
- Work and bests are written in a form that gives the same packing back. That's checked at each save,
  which stops with an error if it differs.

These are only tested:

- That check always passes, and a packing comes back from the browser's text.
- Start over and Reopen compare with your latest best, and a yes was about this work.
- Undo and Redo match a plain list of plans, and two tabs that take turns stay in step.
- A damaged save is read as the rules say, and an undamaged one of any age gets no notice. The tests
  put generated values in an entry's place, cut a save short at every length, and drop, change or add
  a character at each place in it.

### The page

All that the page shows and does is only tested. Page tests cut, pack, trim, ask and mail by mouse,
keys and touch, in two tabs and with forged saves. They pack the cottage by hand, and for each house
they make a cut, mail a saved packing, and read back the bills and a pixel of its door. The later
houses' expected totals come from the postmaster's search, and have to be updated if that changes.

What stays in sight is checked at 390×844, and for deliveries of up to 66 boxes at 1366×768 too. A
button that comes under a finger is tried at three sizes of window.

The tests listen in the speaker's place for each noise, with the sound on and off, and the compiler
checks that only the function that looks at the switch can reach it. Nothing checks the tones that a
noise is made of.

## The code

    stet test       # the page tests need Chromium
    stet prove
    stet release    # writes the site to site/dist

| In site/src | What's there |
|-|-|
| app.stet | The page, and the claims about what any handler may do |
| rules/ | Bricks, chunks, boxes, the plan, the bill and the quote, with their claims and their saved forms |
| search/ | The saw's cuts, finding a fit, and the postmaster, who searches when the page is built and when he's asked |
| play/ | The workshop, the hand, the trim, aiming, attempts, marks and the delivery, as plain values. notes.stet is the save, which reading.stet and save_text.stet read back |
| drawing/ | Three dimensions flattened to lists of shapes, and the canvas that paints them |
| state/ | The page's vars and handlers. saving.stet keeps the save, and game.stet has the open house and its moves. Cutting, packing, quotes, bests, replacing the work and the rest each have a file |
| views/ | The markup |
| helpers.tests | The steps that the page tests share |

A file's tests are beside it, and those that drive a browser are in state/, views/ and app.tests. The
trim's and the tint's page tests have files of their own in views/.

What `note_of` writes for a packing must never change, even in the order of a chunk's bricks, or
players' saves would read as damaged. A test in views/notice.tests holds an old save to catch that.

The page uses Stet's look, icons, tabs, dialog, toasts, tooltips, shortcuts, data table, gestures
and undo. It leaves out extra/zoomable, which pans a flat picture, since a drag here turns a camera.
The running bill is a list of labeled sums, so only the final comparison is a data table.
The desk isn't the tabs' own Panel, since that takes the focus and its ring would frame the page.
The notice of a damaged save is the look's alert, since a toast that stayed would cover the bill.
