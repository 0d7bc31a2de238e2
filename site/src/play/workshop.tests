import random
import ../rules/blueprint { little_wall }
import ../rules/catalog { Job }
import ../rules/plan { loose_ids }
import ../rules/parcel { BoxSize }
import ../rules/space { Axis }

test "the chisel breaks off the bricks that are still chalked" {
  var shop = Workshop(Plan(little_wall()))
  for id in [4, 0, 1, 0] { shop.toggle_chalk(id) }
  shop.cut_chalked()
  expect loose_ids(shop.plan) == [[0, 2, 3], [1, 4]] and shop.chalked.is_empty()
}

test "a cut that changes nothing isn't a step to undo" {
  var shop = Workshop(Plan(little_wall()))
  shop.cut([0, 1, 2, 3, 4])
  shop.start_over(1)
  expect not shop.can_undo()
}

test "starting over can be undone and redone" {
  var shop = Workshop(Plan(little_wall()))
  shop.cut([4])
  shop.start_over(1)
  shop.undo()
  expect loose_ids(shop.plan) == [[0, 1, 2, 3], [4]]
  shop.redo()
  expect loose_ids(shop.plan) == [[0, 1, 2, 3, 4]]
}

test "Undo goes back through the last 1,000 moves, and no further" {
  var shop = Workshop(Plan(Job.cottage.house()))
  chimney_top = 34
  for move in 0..1001 {
    if move % 2 == 0 { shop.cut([chimney_top]) } else { shop.rejoin([0, chimney_top]) }
  }

  for _ in 0..1000 {
    expect shop.can_undo()
    shop.undo()
  }

  expect not shop.can_undo() and bill_for(shop.plan).total == 2
}

// The wall's two ends are in a packet and a long box, and the packet is open.
fn packed_shop() -> Workshop {
  var shop = Workshop(Plan(little_wall()))
  shop.cut([1, 4])
  for (id, size) in [(1, BoxSize.packet), (0, BoxSize.long)] {
    shop.open_box(:new_box(size))
    shop.pick_up(id)
    shop.pack()
  }

  shop.open_box(:parcel(0))
  shop
}

test "a box that's emptied stays open, and the next box doesn't take its place" {
  var shop = packed_shop()
  expect shop.plan.parcels.map(parcel => parcel.size) == [:packet, :long]
  shop.take_out(4)
  expect shop.open == :new_box(:packet) and shop.can_pack()
  shop.pack()
  expect shop.open == :parcel(1) and shop.hand is none
  shop.empty_box()
  expect shop.open == :new_box(:packet) and loose_ids(shop.plan) == [[1, 4]]
}

test "a chunk that doesn't fit stays in the hand" {
  var shop = Workshop(Plan(little_wall()))
  shop.open_box(:new_box(:packet))
  shop.pick_up(0)
  shop.pack()
  expect shop.hand is not none and shop.plan.parcels.is_empty() and not shop.can_undo()
}

type BrickId = Int where 0 <= it <= 4

type Step =
  | cut(BrickId)
  | rejoin(BrickId, BrickId)
  | chalk(BrickId)
  | pick_up(BrickId)
  | take_out(BrickId)
  | new_box(BoxSize)
  | open(BrickId)
  | turn(Axis)
  | slide(i8, i8)
  | raise(i8)
  | pack
  | trim
  | empty_box
  | undo
  | redo
  | start_over

fn take_step(edit shop: Workshop, step: Step) {
  match step {
    :cut(id) => shop.cut([id])
    :rejoin(a, b) => shop.rejoin([a, b])
    :chalk(id) => shop.toggle_chalk(id)
    :pick_up(id) => shop.pick_up(id)
    :take_out(id) => shop.take_out(id)
    :new_box(size) => shop.open_box(:new_box(size))
    :open(index) => shop.open_box(:parcel(Size(index)))
    :turn(axis) => shop.handle((edit hand, parcel) => hand.turn_about(axis, parcel))
    :slide(x, y) => shop.handle((edit hand, parcel) => hand.slide_to(x, y, parcel))
    :raise(by) => shop.handle((edit hand, parcel) => hand.raise(by, parcel))
    :pack => shop.pack()
    :trim => shop.trim()
    :empty_box => shop.empty_box()
    :undo => shop.undo()
    :redo => shop.redo()
    :start_over => shop.start_over(1)
  }
}

test "after any steps, the open box exists and the held chunk is a loose one" (steps: List<Step>) {
  var shop = packed_shop()
  for step in steps {
    take_step(edit shop, step)
    expect shop.plan.parcel_at(shop.open) is not none
    if shop.hand is some(hand) { expect shop.plan.loose.has(hand.chunk) }
  }
}

test "undo and redo walk along a plain list of the plans so far" (steps: List<Step>) {
  var shop = Workshop(packed_shop().plan)
  var plans: List<Plan> = [shop.plan], at = 0
  for step in steps {
    take_step(edit shop, step)
    match step {
      :undo => at = max(at - 1, 0)
      :redo => at = min(at + 1, plans.size - 1)
      else => if shop.plan != plans[at] {
        plans.truncate(at + 1)
        plans.push(shop.plan)
        at += 1
      }
    }

    expect shop.plan == plans[at]
    expect (shop.can_undo(), shop.can_redo()) == (at > 0, at < plans.size - 1)
  }
}

test "a chunk is packed in the open box just as it was held" (steps: List<Step>, id: BrickId) {
  var shop = packed_shop()
  shop.take_out(4)
  for step in steps { take_step(edit shop, step) }
  if shop.hand is none { shop.pick_up(id) }
  (held, box, could_pack) = (shop.hand?.item(), shop.parcel(), shop.can_pack())
  before = copy shop.plan
  shop.pack()
  if could_pack and held is some(item) {
    expect shop.parcel().size == box.size and shop.parcel().items == box.items + [item]

    // Taking it out again leaves it in the hand just where it lay.
    shop.take_out(item.chunk.id())
    expect shop.hand?.item() == item and shop.parcel() == box
  }

  expect shop.plan == before
}

// A plan, and a name for each of its boxes that lasts as long as the box does.
data Named { plan: Plan, names: List<Int> = [] }

fn Named.name_of(self, open: Destination) -> Int? {
  if open is :parcel(index) { @names[index] } else { none }
}

fn Named.open_any(self, edit shop: Workshop, choice: Int) {
  count = @names.size
  shop.open_box(
    if choice % (count + 1) < count {
      :parcel(Size(choice % (count + 1)))
    } else {
      :new_box(BoxSize.all[choice % 2])
    }
  )
}

// Runs a change that the player didn't make in the open box, and that leads to `next`.
fn expect_same_box(edit shop: Workshop, now: Named, next: Named, change: fn(edit Workshop)) {
  (name, size) = (now.name_of(shop.open), shop.parcel().size)
  change(edit shop)
  expect shop.plan == next.plan
  expect shop.open
    == if name is some(it) and next.names.find(it) is some(index) {
      Destination.parcel(index)
    } else {
      Destination.new_box(size)
    }
}

test "through Undo, Redo and another tab's moves, the open box is the same box, or a new one" {
  var rng = random.new(each(0..20)), singles = Plan(little_wall())
  for id in 0..5 { singles.break_off([id]) }
  var shop = Workshop(singles), watcher = Workshop(singles)
  var steps: List<Named> = [Named { plan: singles }], at = 0
  for turn in 0..200 {
    now = copy steps[at]
    now.open_any(edit shop, rng.below(60))
    now.open_any(edit watcher, rng.below(60))
    (open, choice, id) = (copy shop.open, rng.below(10), rng.below(5))
    match choice {
      0 | 1 => if at > 0 {
        at -= 1
        expect_same_box(edit shop, now, steps[at], it => it.undo())
      }
      2 | 3 => if at < steps.size - 1 {
        at += 1
        expect_same_box(edit shop, now, steps[at], it => it.redo())
      }
      4 => shop.empty_box()
      5 | 6 => shop.take_out(id)
      else => {
        shop.pick_up(id)
        shop.pack()
      }
    }

    // A move can only add a box at the end, or take away the one that was open.
    if shop.plan != steps[at].plan {
      var names = copy now.names
      if shop.plan.parcels.size > names.size { names.push(turn) }
      if shop.plan.parcels.size < names.size { names.retain(it => it != now.name_of(open)) }
      steps.truncate(at + 1)
      steps.push(Named { plan: shop.plan, names })
      at += 1
    }

    expect_same_box(edit watcher, now, steps[at], it => it.catch_up(shop.plan, none, 0))
  }
}
