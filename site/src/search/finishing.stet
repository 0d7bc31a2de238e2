// How the postmaster sets about finishing the player's work.
import random
import ../rules/parcel { Parcel }
import ../rules/plan { Destination, Plan }
import ../rules/quote { Quote, moves_toward }
import ../rules/shipment { Shipment }
import ./fitting { cheapest_box }
import ./postmaster { Search, finish, try_open_boxes, try_packing }

const most_rounds = 100

// He thinks a round at a time, and has a quote ready after any number of them.
pub type Thinking { work: Plan, search: Search, rounds_left: Int }

// `his_own` is the packing that sets this house's score to beat.
pub fn Thinking.new(work: Plan, his_own: Shipment) -> Thinking {
  var rng = random.new(1)

  // He stands by the score to beat, though more thought might better it.
  if work == Plan(copy work.house) {
    return Thinking { work, search: Search(work, his_own, rng), rounds_left: 0 }
  }

  uncut = finish(packed_uncut(work), edit rng)
  familiar = finish(packed_like(his_own, work), edit rng)
  first = if familiar.bill().total < uncut.bill().total { familiar } else { uncut }
  Thinking { work, search: Search(work, first, rng), rounds_left: most_rounds }
}

pub fn Thinking.is_done(self) -> Bool { @rounds_left == 0 }

pub fn Thinking.go_on(edit self) {
  @search.try_again()
  @rounds_left -= 1
}

pub fn Thinking.quote(self) -> Quote {
  claim identical(result.work, @work)

  Quote.of(@work, moves_toward(@search.best, @work)) else panic("his moves don't finish the house")
}

// Puts each loose chunk in a box that has room, or else in its own cheapest one, if it has one.
fn packed_uncut(take plan: Plan) -> Plan {
  for chunk in plan.loose.sorted_by(it => -it.volume()) {
    if not try_open_boxes(edit plan, chunk) and cheapest_box(chunk) is some(size) {
      _ = try_packing(edit plan, chunk, :new_box(size))
    }
  }

  plan
}

// Cuts and packs as much of his own packing as the work still allows.
fn packed_like(his_own: Shipment, take plan: Plan) -> Plan {
  for parcel in his_own.plan.parcels {
    for item in parcel.items {
      ids = item.chunk.ids()
      if not plan.loose.any(chunk => ids.all(id => chunk.has(id))) { continue }
      plan.break_off(ids)
      _ = plan.pack(item.chunk.id(), box_like(parcel, plan), item.pose)
    }
  }

  plan
}

// A box of the same size that already has one of this one's chunks, or else a new one.
fn box_like(his: Parcel, plan: Plan) -> Destination {
  index = plan.parcels.find_where(
    parcel => parcel.size == his.size and parcel.items.any(item => his.items.has(item))
  ) else return :new_box(his.size)
  :parcel(index)
}
