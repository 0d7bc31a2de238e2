// The page's own packing, which sets the score to beat. The postmaster packs the house by rule of
// thumb. Then, over and over, he unpacks a few boxes and tries them another way.
import random { Rng }
import ../rules/bill { bill_for }
import ../rules/chunk { Chunk }
import ../rules/house { House }
import ../rules/parcel { BoxSize, Parcel }
import ../rules/plan { Destination, Plan }
import ../rules/shipment { Shipment }
import ./fitting { can_hold, find_pose }
import ./saw

// He'll work on from a packing that's this many dollars worse than his best, to get out of a rut.
const patience = 4

// The same house and seed always give the same packing, and more rounds never give a dearer one.
pub fn pack(house: House, rounds: Int, seed: Int = 1) -> Shipment {
  var rng = random.new(seed)
  work = Plan(house)
  first = finish(work, edit rng)
  var search = Search(work, first, rng)
  for _ in 0..rounds { search.try_again() }
  search.best
}

// A search for a cheap way to finish `work`, of which he takes nothing back.
pub type Search { work: Plan, current: Shipment, pub readonly best: Shipment, rng: Rng }

pub fn Search.new(work: Plan, first: Shipment, rng: Rng) -> Search {
  Search { work, current: first, best: first, rng }
}

pub fn Search.try_again(edit self) {
  claim @best.bill().total <= old @best.bill().total

  next = finish(loosen(@current.plan, @work, edit @rng), edit @rng)
  total = next.bill().total
  if total <= @best.bill().total + patience { @current = next }
  if total < @best.bill().total { @best = next }
}

// Unpacks what he has put in up to three boxes, and takes back his own cuts between those chunks.
fn loosen(take plan: Plan, work: Plan, edit rng: Rng) -> Plan {
  for _ in 0..1 + rng.below(3) {
    his = plan.parcels
      .map(parcel => parcel.items.map(item => item.chunk.id()).filter(id => is_loose(work, id)))
      .filter(ids => not ids.is_empty())
    if his.is_empty() { break }
    for id in his[rng.below(his.size)] { plan.unpack(id) }
  }

  for chunk in work.loose { plan.rejoin(chunk.ids()) }
  plan
}

fn is_loose(plan: Plan, id: Int) -> Bool { plan.loose.any(chunk => chunk.has(id)) }

// Packs all that's loose, largest first. Each step packs a chunk or makes one smaller, so this ends
// as long as each single brick fits some box.
pub fn finish(take plan: Plan, edit rng: Rng) -> Shipment {
  while plan.loose.max_by(chunk => chunk.volume()) is some(found) {
    chunk = copy found
    if try_open_boxes(edit plan, chunk) { continue }
    sizes = BoxSize.all.filter(size => can_hold(size, chunk))
    if not sizes.is_empty() and (chunk.bricks.size == 1 or rng.chance(0.75)) {
      size = if rng.chance(0.7) { sizes[0] } else { sizes[rng.below(sizes.size)] }
      if try_packing(edit plan, chunk, :new_box(size)) { continue }
    }

    plan.break_off(choose_cut(plan, chunk, edit rng))
  }

  Shipment.of(plan) else panic("the postmaster left a chunk behind")
}

pub fn try_open_boxes(edit plan: Plan, chunk: Chunk) -> Bool {
  for index in 0..plan.parcels.size {
    if try_packing(edit plan, chunk, :parcel(index)) { return true }
  }

  false
}

pub fn try_packing(edit plan: Plan, chunk: Chunk, destination: Destination) -> Bool {
  parcel = plan.parcel_at(destination) else return false
  pose = find_pose(parcel, chunk) else return false
  plan.pack(chunk.id(), destination, pose)
}

// Of a few cuts chosen at random, the one that breaks the fewest joints for the size of its smaller
// side.
fn choose_cut(plan: Plan, chunk: Chunk, edit rng: Rng) -> List<Int> {
  cuts = rng.sample(saw.cuts_of(chunk), 3)
  cuts.min_by(cut => {
    smaller_side = min(cut.size, chunk.bricks.size - cut.size)
    100 * saw.joints_broken_by(plan, cut).size / smaller_side
  }) else panic("a brick is too large for every box")
}
