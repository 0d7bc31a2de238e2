import json
import random
import ../rules/bill { bill_for }
import ../rules/blueprint
import ../rules/catalog { Job }
import ../rules/parcel { BoxSize }
import ../rules/plan { Destination, loose_ids }
import ../rules/plan_note { PlanNote, note_of }
import ../rules/quote { Quote, moves_toward }
import ../rules/shipment { Shipment }
import ../rules/space { Axis }
import ./attempts { Work }
import ./notes { Notes }
import ./workshop { Workshop }

// The house has one chunk, which is held in a new box. A joint costs $3.
fn holding(drawing: Str, size: BoxSize) -> Workshop {
  var shop = Workshop(Plan(blueprint.read(drawing, 3)))
  shop.open_box(:new_box(size))
  shop.pick_up(0)
  shop
}

fn words(shop: Workshop) -> Text? { shop.offered_trim()?.describe() }

test "the two legs of an arch are both packed when its top comes off" {
  var shop = holding("a.b ccc", :flat)
  expect words(shop) == "1 brick, 2 joints, $6"
  shop.trim()
  expect loose_ids(shop.plan) == [[2]] and bill_for(shop.plan).total == 14 + 6
  expect shop.open == :parcel(0) and shop.parcel().items.map(it => it.chunk.ids()) == [[0], [1]]
}

test "the rest may weigh just what the box takes, and no more" {
  expect words(holding("aaar sspp", :packet)) == "2 bricks, 3 joints, $9"
  expect words(holding("aaar sssp", :packet)) == "The rest is too heavy by 1 kg"
  var shop = holding("aaar ssap", :packet)
  shop.trim()
  expect shop.parcel().kilos() == 14
}

test "a chunk that's only too heavy has nothing to trim" {
  shop = holding("sss ttt", :packet)
  expect words(shop) is none and not shop.can_pack()
}

test "a trim that's just the postmaster's next cut and packing keeps his quote, and isn't help" {
  var shop = Workshop(Plan(Job.cottage.house()))
  var stages: List<Work> = [shop.work()]
  for (size, by) in [(BoxSize.crate, -3), (BoxSize.flat, -2), (BoxSize.crate, 0)] {
    shop.open_box(:new_box(size))
    shop.pick_up(0)
    shop.handle((edit hand, box) => hand.raise(by, box))
    if shop.can_pack() { shop.pack() } else { shop.trim() }
    stages.push(shop.work())
  }

  moves = moves_toward(Shipment.of(shop.plan) else panic("a chunk is left"), stages[0].plan)
  var notes = Notes {}
  expect Quote.of(stages[0].plan, moves) is some(quote) and notes.save_quote(:cottage, quote)
  expect notes.save_move(:cottage, stages[0], stages[1], :move, false)
  expect notes.quote_for(:cottage, stages[1].plan)?.moves == moves[2..]
  expect not notes.is_helped(:cottage, 0)
}

// The held bricks that have a cell outside the open box, or in another chunk.
fn tinted_by_cells(hand: Hand, box: Parcel) -> Set<Int> {
  taken = box.items.flat_map(item => item.blocks()).flat_map(block => block.cells())
  free = box.size.room().cells().filter(cell => not taken.has(cell))
  var tinted = Set<Int>()
  for brick in hand.chunk.bricks {
    if hand.item().pose.place(brick).cells().any(cell => not free.has(cell)) {
      tinted.add(brick.id)
    }
  }

  tinted
}

// Tries a trim, and checks it against the rules in its own way. Returns whether it was made.
fn audit_trim(edit shop: Workshop, job: Job) -> Bool {
  hand = copy shop.hand else panic("nothing is held")
  (before, box, offer) = (copy shop, shop.parcel(), shop.offered_trim())
  tinted = tinted_by_cells(hand, box)
  rest = hand.chunk.bricks.filter(brick => not tinted.has(brick.id))
  excess = box.kilos() + rest.sum(brick => brick.kilos()) - box.size.most_kilos
  shop.trim()
  if tinted.is_empty() or rest.is_empty() or excess > 0 {
    reason: Trim = if rest.is_empty() { :nothing_left } else { :too_heavy(excess) }
    expect offer == if tinted.is_empty() { none } else { reason }
    expect shop == before
    return false
  }

  joints = rest.sum(a => hand.chunk.bricks.count(b => tinted.has(b.id) and a.touches(b)))
  price = joints * job.house().joint_price
  expect offer is some(:ready(said))
    and (said.off.size, Set.of(said.off)) == (tinted.size, tinted)
    and (said.joints, said.price) == (joints, price)
    and said.kilos_left == rest.sum(brick => brick.kilos())
  postage = if box.items.is_empty() { box.size.postage } else { 0 }
  expect bill_for(shop.plan).total == bill_for(before.plan).total + price + postage

  (kept, added) = (shop.parcel().items[..box.items.size], shop.parcel().items[box.items.size..])
  expect kept == box.items and shop.parcel().size == box.size and shop.hand is none
  expect added.all(item => item.pose == hand.item().pose)
  expect Set.of(added.flat_map(item => item.chunk.bricks)) == Set.of(rest)
  expect shop.plan.parcels.filter(it => it != shop.parcel())
    == before.plan.parcels.filter(it => it != box)
  expect json.decode<PlanNote>(json.encode(note_of(shop.plan))).restore(job.house()) == shop.plan

  var undone = copy shop
  undone.undo()
  expect undone.work() == before.work()
  true
}

test "each trim of a long game does what it said, and one Undo takes it back" {
  job = each(Job.all)
  var rng = random.new(each(0..3)), shop = Workshop(Plan(job.house())), trims = 0
  for _ in 0..100 {
    if shop.plan.loose.is_empty() { shop = Workshop(Plan(job.house())) }
    boxes = List.filled_by(shop.plan.parcels.size, index => Destination.parcel(index))
      + BoxSize.all.map(size => Destination.new_box(size))
    shop.open_box(boxes[rng.below(boxes.size)])
    shop.pick_up(shop.plan.loose[rng.below(shop.plan.loose.size)].id())
    for _ in 0..rng.below(4) {
      axis = Axis.all[rng.below(3)]
      shop.handle((edit hand, box) => hand.turn_about(axis, box))
    }

    (x, y, z) = (rng.below(9) - 4, rng.below(7) - 3, rng.below(7) - 4)
    shop.handle((edit hand, box) => hand.slide_to(x, y, box))
    shop.handle((edit hand, box) => hand.raise(z, box))
    if audit_trim(edit shop, job) { trims += 1 } else { shop.pack() }
  }

  expect trims >= 10
}
