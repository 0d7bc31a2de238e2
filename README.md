# Mail Me a House

A puzzle in a web page. Break a small brick house into chunks, turn them to fit postal boxes, and
mail it to the next town. Every box costs postage and every broken joint costs mortar. The parcels
land by parachute, the house goes up again, and your bill is laid beside the postmaster's. There are
four houses, and he can be beaten on each.

It's written in Stet, whose pages are experimental. It has only been tried in Chromium.

    stet run --watch    # serves it at http://127.0.0.1:8080, and needs Node 22.15 or later
    stet test           # the page tests need Chromium
    stet prove
    stet release        # writes the site to site/dist

## How to play

1. **Break.** Point the saw at a line of mortar to see the price, and click to cut. The chisel takes
   out any bricks that you choose, and Rejoin takes a cut back. Drag to walk round the house.
2. **Pack.** Choose a box and a chunk. Spin, tip, roll and drag it until it fits, or press Find a
   fit. Click a packed chunk to take it out again.
3. **Mail it** once every brick is packed. Afterward you can watch the postmaster's packing too.

A finger or the keyboard works as well as a mouse, and "How to play" lists the keys. The browser
keeps your work and your best packing of each house.

## The rules

- Every brick travels in exactly one box.
- Each chunk is joined face to face.
- The bill is the postage, plus the number of broken joints times their price.
- The score to beat comes from a complete, legal packing.

The brief left these open, so they were decided here:

- Two bricks that lie face to face have one joint, however much face they share. Doors, windows and
  roof tiles count as bricks. Lifting a house off the ground is free.
- A joint is broken if its bricks are in different chunks, even side by side in one box.
- A chunk can be turned in any of 24 ways, but not mirrored. It needs nothing to stand on in its
  box, and no path to slide in by. A sloping tile takes up its whole cells.
- A box is paid for once there's something in it.
- A joint costs from $1 to $4, depending on the house.
- The postmaster's packing is the best that a short search finds, and not the best that there is.
- If two tabs work on one house, the later change is kept. A cheaper best packing isn't replaced.

## What's proved

These hold of the code in site/src/rules, for any house and any series of moves.

- No cut, rejoining, packing or unpacking loses, doubles or makes up a brick. In a shipment, each of
  the house's bricks is in exactly one box, once.
- However a chunk's bricks are divided in two, a brick on one side lies face to face with one on the
  other. Face to face means that they don't overlap, and have cells that are one step apart.
- In a box, nothing sticks out, no two chunks overlap, and the weight is within the limit. No box
  is empty, and a chunk that meets those conditions is never refused.
- Turning a chunk doesn't change a brick's size, or which bricks touch or overlap.
- A house has one joint for each pair of bricks that touch, and no others. The bill is the postage
  of each box, plus the price of each joint whose bricks aren't in one chunk.
- A shipment has no chunk left on the plot. The score to beat and your best are both the bills of
  shipments, so all of the above holds of them, whatever the search did or the browser saved.

A delivery is also proved to list just the shipment's parcels.

## What's only tested

- That the postmaster finishes each of the four houses, and that a longer search beats him. His
  packings are also audited cell by cell, by a test that works out the bill in its own way.
- That a cut breaks only the joints that it crosses, and costs what was quoted.
- That no turn is a mirror image, and that Find a fit finds a place whenever there is one.
- The bricks' weights, reading the blueprints, saving and undo.
- All that the page shows and does. Page tests cut, drag, pack and mail a house, and read back the
  figures and some of the canvases' pixels.

The sounds are played in those tests, but nothing checks how they sound.

## The code

| In site/src | |
|-|-|
| rules/ | Bricks, chunks, boxes, the plan and the bill, with their claims |
| search/ | The saw's cuts, finding a fit, and the postmaster, who searches when the page is built |
| play/ | The workshop, the hand, aiming a tool and the delivery's timetable, as plain values |
| drawing/ | Three dimensions flattened to lists of shapes, and the canvas that paints them |
| state/, views/ | The page's vars and handlers, and its markup |

The page uses Stet's look, icons, tabs, dialog, toasts, tooltips, shortcuts, data table, gestures
and undo. It leaves out extra/zoomable, which pans a flat picture, since a drag here turns a camera.
The running bill is a list of labeled sums, so only the final comparison is a data table.
