# Mail Me a House

A puzzle in a web page. Break a small brick house into chunks, turn them to fit postal boxes, and
mail it to the next town. Every box costs postage and every broken joint costs mortar. The parcels
land by parachute, the house goes up again, and your bill is laid beside the postmaster's. There are
four houses, and he can be beaten on each.

It's written in Stet, whose pages are experimental. It has only been tried in Chromium.

    stet run --watch    # serves it at http://127.0.0.1:8080, and needs Node 22.15 or later
    stet test           # the page tests need Chromium
    stet prove
    stet release        # writes the site to site/dist

## How to play

1. **Break.** Point the saw at a line of mortar to see the price, and click to cut. The chisel takes
   out any bricks that you choose, and Rejoin takes a cut back. Drag to walk round the house.
2. **Pack.** Choose a box and a chunk. Spin, tip, roll and drag it until it fits, or press Find a
   fit. If some bricks are tinted, Trim and pack breaks those off and packs the rest. Click a packed
   chunk to take it out again.
3. **Mail it** once every brick is packed. Afterward you can watch the postmaster's packing too.

At any point, **Ask the postmaster** for the bill that he can finish your work for. He'll show his
moves, make them one by one, or make them all, but then that attempt can't be your best.

A finger or the keyboard works as well as a mouse, and "How to play" lists the keys. The browser
keeps your work and your best packing of each house.

A pen counts as a mouse. Letter keys need a Latin layout, and the keys for walking round don't work
with Alt, AltGr or Option.

## The rules

- Every brick travels in exactly one box.
- Each chunk is joined face to face.
- The bill is the postage, plus the number of broken joints times their price.
- The score to beat comes from a complete, legal packing.
- A quote is the bill of a complete, legal packing that keeps your cuts and packed chunks, and
  following the postmaster's moves ends at exactly that bill.
- A helped mailing never changes a best or a star.
- A trim adds to your bill exactly the price that it gave, plus the postage if the box is new.
- One Undo brings back your work and your bill just as they were before a trim.
- Packed bricks never hide a held chunk's tint.
- No work or best is lost to one wrong letter in the save without a notice.

The brief left these open, so they were decided here or by the owner:

- Two bricks that lie face to face have one joint, however much face they share. Doors, windows and
  roof tiles count as bricks. Lifting a house off the ground is free.
- A joint is broken if its bricks are in different chunks, even side by side in one box.
- A chunk can be turned in any of 24 ways, but not mirrored. It needs nothing to stand on in its
  box, and no way in, so other chunks may shut it in. A sloping tile takes up its whole cells.
- A box is paid for once there's something in it.
- A joint costs from $1 to $4, depending on the house.
- The postmaster's packing is the best that a short search finds, and not the best that there is.
- Start over and Reopen ask first, naming the house and its bill, unless no joint is broken and
  nothing is packed, or the work is just that house's best packing, box for box. Keeping the work
  leaves everything as it was. If another tab changes that house's work or its best, the question
  closes and replaces nothing.
- All through a delivery, the picture, the newest charge and the total are in sight. Earlier charges
  scroll up out of the way. A window under about 620 pixels high may still have to be scrolled.
- A tap never presses a button that wasn't there when the finger came down.
- With an empty plot, its caption says that everything is packed. A focus ring goes round a control
  or a picture, and never round the page.
- A move that leaves more joints broken cracks. Other moves and landing parcels thud, and a finished
  delivery cheers. With the sound off nothing plays, though a noise that has begun dies away.
- Each house has its own steps to undo, which include Start over and Reopen. Undo keeps a house's last
  1,000 steps, until the page is closed or reloaded. Chalk isn't saved, and goes when the tool or the
  house is changed, a chunk is picked up or a move is made.
- Tabs share the work on each house, and another tab's move is a step to undo. If a tab has slept
  through such a move, its next one is set aside, and it shows the house as it now stands. A
  browser has no lock on what it saves, so of two tabs' moves within a few milliseconds, one may be
  lost.
- Each house's work, each house's best and the choice of house are read on their own, even from a
  save that's garbled or cut short. Damaged work keeps what can be read and is legal, a damaged best
  is dropped, and a damaged choice of house opens the cottage. The damaged text is set aside in the
  browser at the next save, and isn't offered.
- One rule finds damage: a work or a best is sound only if it's just what the page would write for a
  legal packing, under the names that the page uses. Its limit is damage that leaves a save which the
  page could have written, such as a changed digit that gives another legal packing, or an entry
  that's removed whole. That gets no notice.
- A notice names each damaged work and best, or says that all four houses start afresh. Where
  the damage hides whether a house had one, it's named too. The notice stays, through reloads and
  in every tab, until it's dismissed.
- An aimed cut, or chalk, lists each piece that it would make, with its measures, its weight and its
  cheapest box. Past six pieces, those that read alike are counted together.
- A packed box gives its weight and its limit. Saved work, and a reopened best, open on their first
  packed box.
- Through Undo, Redo and another tab's move, the open box stays open, whatever its number becomes. If
  it has gone, a new box of its size opens. A box is known by its chunks, so it counts as gone if all
  of them were taken out while the tab slept or had another house open.
- Where the bill is below the pictures, as on a phone, a bar at the foot of the window keeps your
  bill, the score to beat and the postmaster in sight. A shown move scrolls its picture into sight.

**Trimming**

- A held chunk's bricks are tinted if any part of them sticks out of the box or runs into another
  chunk. While some are, Trim and pack gives the bricks that would come off, the joints that would
  break, and their price. Pack it and Find a fit never trim.
- Tinted bricks show through whatever is packed, even from behind it. The held chunk's own bricks can
  still hide them.
- It breaks off just the tinted bricks, which stay on the plot, and packs the rest in the open box,
  just where it's held. If the rest falls into several chunks, they're all packed. What was in the
  box doesn't move. Afterward that box is open, and nothing is held.
- It's disabled if every brick is tinted, or if the rest would be too heavy for the box. Then it
  gives the reason in place of the price. While a chunk is too heavy but can be trimmed, the caption
  gives what the rest of that chunk would weigh.
- It's one step to undo, cracks once, and is never help. It withdraws a quote, unless it comes to
  just the postmaster's next moves.
- A chunk that's too large for the box can be slid, raised and lowered until one end or the other is
  flush with a wall, the floor or the rim. One that's too tall keeps its height as it slides.
  Picking it up, turning it or opening another box centers it, and one that's too tall then stands
  on the floor. The view follows a chunk that's lowered through the floor.

**Asking the postmaster**

- He can be asked while anything is on the plot, and answers within three seconds. He may cut what's
  loose, fill your boxes and start new ones. Asking changes nothing else, and isn't a step to undo.
- On an untouched house he quotes the score to beat. Otherwise he's never dearer than giving each
  loose chunk its own cheapest box, if each has one, and a last chunk that fits one of your boxes
  costs nothing more. Asking again never raises a quote that stands.
- A quote stands while his moves are made, undone or redone, through reloads and in every tab. Any
  other change to that house's work withdraws it, even while he thinks. A look at another house
  doesn't, and nor does a Start over that leaves the work as it is. Undoing a move from before the
  latest quote may withdraw it.
- By hand, his moves have to be made in his order. A chunk may be turned another way, if it fills
  the same cells of the same box. Taking his move back with Rejoin, or by taking the chunk out, is
  another change.
- A shown move stays, in that tab, until the work changes or another house is opened. So its cut can
  be copied with the chisel. Do it makes the move as he showed it, wherever the chunk is held by
  then. If other bricks hide a shown move, it glows through them.
- Start over and Reopen each begin a new attempt. If that changes neither the work nor the mark, it
  isn't a step to undo. An attempt is marked "With help", from its start to its end, once he has
  shown or made a move in it. A quote alone isn't help.
- Work that Undo or Redo brings back has the mark that it had, even if the save has since been cleared
  or damaged. Your own work stays yours.
- An undamaged save from before there were marks is unhelped. Work whose mark is put in doubt by
  damage is kept, and counts as helped. A saved quote that's damaged or no longer true is dropped.
  Neither gets a notice. Marks have the same limit as work: damage that leaves a save which the page
  could have written, as when the marks are removed whole, can't be found.

## What's proved

The game's rules are proved, for any house and any series of moves. The page that uses them is only
tested. That includes whether each click reaches the right rule with the right bricks, whether the
answer is shown, and whether the browser keeps the save and gives it back. The proofs take the tables
of boxes and materials as given, and say nothing about a step that stops with an error or never ends.

A *shipment* is a packing that leaves nothing on the plot.

**Bricks and chunks**

- No cut, rejoining, packing or unpacking loses, doubles or makes up a brick, or changes the house.
  In a shipment, each of the house's bricks is in exactly one box, once.
- Each chunk is joined face to face. However its bricks are divided in two, a brick on one side
  shares some of a face with one on the other.
- A chunk is turned as one piece, and never mirrored. That doesn't change a brick's size, or which
  bricks touch or overlap.

**Boxes**

- Nothing sticks out of a box, no two chunks overlap, and the weight is within the limit. A brick
  weighs its cells times its material's weight. No box is empty.
- A chunk that meets those conditions is never refused, and the reason for a refusal is a true one.

**Moves**

- A house starts with every joint whole.
- A cut breaks the joints on the plot between the chosen bricks and the rest, and no others. The bill
  goes up by just the joints that were counted beforehand, at the house's price.
- Rejoining mends all the joints between the chosen chunks and no others, and breaks none.
- Packing puts the chosen chunk in the chosen box, turned and placed as asked. Unpacking brings the
  chosen chunk, or all of a box's, back to the plot whole. Neither moves anything else.
- The box that's found in the open box's place, after a change, has its size, and is either new or has
  one of its chunks. That it's the same box whenever that's still there is only tested.
- Start over and Reopen go ahead without a yes only if the work has no broken joint and no box, or is
  the same as your best. That it's compared with your latest best, and that a yes was about this work,
  are only tested.

**Trims**

- A held brick counts as tinted just when part of it is outside the box or in another chunk. A trim is
  offered just when there's such a brick.
- It's disabled just when no brick would be left or the rest is too heavy. Then it gives the true
  reason and the true excess weight, and changes nothing.
- A trim leaves just the tinted bricks on the plot, and puts the rest in the open box, as they were
  held. Nothing else moves, and nothing is held afterward. That the rest fits is checked at each trim,
  which would otherwise stop with an error and change nothing.
- It breaks as many joints as it said, and adds to the bill exactly the price that it gave, plus the
  postage if the box is new. One Undo brings back the work just as it was, and so its bill.
- It doesn't begin a new attempt. That it never counts as help is only tested.

**Bills and scores**

- A house has one joint for each pair of bricks that touch, and no others. The bill is the postage
  of each box, plus the price of each joint whose bricks aren't in one chunk.
- The score to beat and your best are the bills of shipments of that very house, whatever the search
  did or the browser saved. Both are checked for leftover chunks each time that they're read, and a
  saved best that has one is ignored.
- After an unhelped mailing, that house has a best that's no dearer than the mailing. Recording a best
  replaces only a dearer one, and changes no other house's. That nothing else changes or loses a best
  is only tested.
- A delivery lists just the shipment's parcels. What's been paid is never more than the bill, and is
  the bill once every parcel has come and every joint is mended.

**Saving**

- A move is saved just when it starts from the work that's saved for that house. That changes no
  other house's work, and no best.
- Work and bests are written down in a form that gives the same packing back. That's checked at each
  save, which stops with an error if it differs.

**Quotes and help**

- A quote is the bill of a shipment of the same house. Every joint that you broke is still broken in
  it, and every chunk that you packed lies as it did. Its moves, made in order, end at that shipment.
  That his moves finish the house is checked each time that he's asked. That he always finds a quote,
  and that Do it and Finish for me make just his moves, are only tested.
- A saved quote is offered only if it's true of your work as it stands, and at the total that he gave.
  A move either leaves it true or withdraws it.
- A quote is saved only if the work hasn't changed, and that changes no work, mark or best.
- Marking an attempt "With help" marks no other. Saving a move loses no mark, and adds none but the
  one that the tab has for that work. A tab that takes in the save's marks keeps those that it had.
- The rule for mailing records nothing if the tab or the save says that the attempt was helped. The
  rest of "a helped mailing never changes a best or a star" is only tested: that his help really marks
  the attempt, that the mark lasts, that a best is set in no other way, and that a star follows the
  best.

## What's only tested

- That the postmaster finishes each of the four houses, and that a longer search beats him. His
  packings are also audited cell by cell, by a test that works out the bill in its own way.
- That he quotes the score to beat on an untouched house, is no dearer than a box for each chunk, and
  charges nothing for a last chunk that fits. His quotes for generated work are audited the same way.
- That a quote stands through his moves, Undo and Redo, and that other changes withdraw it, even
  while he thinks. Each attempt's mark is compared with a plain model, in two tabs, through random
  play in which the save is also cleared and damaged. Damaged marks and quotes are tried with a slip
  at each character.
- That the check at a save always passes, and that a packing comes back from the browser's text.
  That's tried on each house after generated moves, as are the words of each cut's quote and each
  rejoining's refund.
- That damage to one saved entry costs no other, and that the notice names what was lost. That's
  tried with generated values in an entry's place, a slip at each of its characters, and a save
  that's cut short at every length.
- That each work and best comes back as it was or is named, with a character dropped, changed or added
  at each place in a save, and that an undamaged save of any age gets no notice.
- Undo and redo, against a plain list of plans for each house, and that two tabs which take turns
  stay in step. That the open box stays the same one, against a model that names each box.
- That a chunk is packed just as it was held, how far one that's too large can be moved, and that a
  whole house then stays in the picture, as it's first seen.
- That a trim which is offered always goes in the box, the count of bricks that it gives, and that
  its box is open afterward. Trims in long random games on each house are audited cell by cell. Page
  tests trim by mouse, keys and touch, in two tabs, and with a quote or a mark.
- That packed bricks never hide the tint. That's tried on chunks of each house, in all 24 turns and
  from random angles, and page tests read the pink pixels.
- Which bricks the saw takes off, the pieces that are listed for a cut, and that Find a fit finds a
  place whenever there is one.
- Reading the blueprints, and a delivery's timing.
- All that the page shows and does. Page tests cut, drag, pack and mail the cottage. For each of the
  four houses they make a cut, mail a saved packing, and read back the letter, the score to beat,
  the running and final bills, the best and a pixel of its door. They try each size of box, cheaper
  and dearer mailings, two tabs and forged saves. They also try double clicks, and the keys for
  taking out a chunk and turning each picture, and watch deliveries of up to 66 boxes at 1366×768
  and 390×844. The later houses' expected totals are those of the postmaster's search, so they have
  to be updated if that changes.
- That a button which comes under a finger isn't pressed, at three sizes of window.
- The postmaster's counter, by mouse, keys and touch, and that the bill and each shown move are in
  sight at 390×844.
- Which noise is played for each move, landing and finished delivery, and that none is with the
  sound off. The tests listen in the speaker's place, and the compiler checks that only the function
  that looks at the switch can reach it. Nothing checks the tones that a noise is made of.

His speed was measured by hand. With the chapel in 66 single bricks he takes about 0.3 seconds of
work, in 100 rounds between which the page goes on. He stops after 1.5 seconds on a slower device,
which no test checks.

## The code

| In site/src | |
|-|-|
| rules/ | Bricks, chunks, boxes, the plan, the bill and the quote, with their claims |
| search/ | The saw's cuts, finding a fit, and the postmaster, who searches when the page is built and when he's asked |
| play/ | The workshop, the hand, the trim, aiming a tool, attempts, the save and the delivery's timetable, as plain values |
| drawing/ | Three dimensions flattened to lists of shapes, and the canvas that paints them |
| state/, views/ | The page's vars and handlers, and its markup |

The page uses Stet's look, icons, tabs, dialog, toasts, tooltips, shortcuts, data table, gestures
and undo. It leaves out extra/zoomable, which pans a flat picture, since a drag here turns a camera.
The running bill is a list of labeled sums, so only the final comparison is a data table.
The desk isn't the tabs' own Panel, since that takes the focus and its ring would frame the page.
The notice of a damaged save is the look's alert, since a toast that stayed would cover the bill.
