// What a tool would do if it were used now.
import ../drawing/facet { Facet }
import ../drawing/vector { Spot }
import ../rules/plan { Plan }
import ../rules/quote { Move }
import ../search/saw
import ./pieces { joints_and_price, size_and_weight }

pub table Tool | label: Str | hint: Str {
  saw          | "Saw"      | "Point at a line of mortar and click to saw along it. Drag to walk round the house."
  chisel       | "Chisel"   | "Click bricks to chalk them, and then break them off together."
  rejoin       | "Rejoin"   | "Click a crack to take that cut back, free of charge."
  lift         | "Pick up"  | "Click a chunk to take it to the box."
}

pub type Aim = cut(List<Int>) | chalk(Int) | rejoin(Int, Int) | lift(Int)

pub fn aim_at(tool: Tool, plan: Plan, facets: [Facet], spot: Spot) -> Aim? {
  id = try facet.brick_at(facets, spot)
  if tool == :chisel { return :chalk(id) }
  chunk = try plan.loose_chunk_with(id)
  if tool == :lift { return :lift(chunk.id()) }

  // Anywhere on a brick will do, so that nobody has to hit a thin line.
  seams = facets.filter(it => it.brick == id).flat_map(it => it.seams)
  for seam in seams.sorted_by(it => spot.distance_to_line(it.from, it.to).ordered_bits()) {
    match seam.border {
      :mortar(_, side) if tool == :saw =>
        return :cut(try saw.cut_along(chunk, plan.house.bricks[id], side.axis, side.end))
      :crack(other) if tool == :rejoin => {
        if rejoining(plan, id, other) is some(aim) { return aim }
      }
      else => continue
    }
  }

  none
}

// All that a tool could be aimed at, for stepping through from the keyboard.
pub fn all_aims(tool: Tool, plan: Plan) -> List<Aim> {
  match tool {
    :saw => plan.loose.flat_map(saw.cuts_of).map(ids => Aim.cut(ids))
    :chisel => plan.loose.flat_map(chunk => chunk.ids()).sorted().map(id => Aim.chalk(id))
    :lift => plan.loose.map(chunk => Aim.lift(chunk.id()))
    :rejoin => {
      var aims = List<Aim>()
      for joint in plan.house.joints {
        aim = rejoining(plan, joint.first, joint.second) else continue
        if not aims.has(aim) { aims.push(aim) }
      }

      aims
    }
  }
}

fn rejoining(plan: Plan, first: Int, second: Int) -> Aim? {
  a = (try plan.loose_chunk_with(first)).id()
  b = (try plan.loose_chunk_with(second)).id()
  if a == b { none } else { :rejoin(min(a, b), max(a, b)) }
}

// The bricks to light up.
pub fn Aim.bricks(self, plan: Plan) -> List<Int> {
  match self {
    :cut(ids) => ids
    :chalk(id) => [id]
    :lift(id) => ids_with(plan, id)
    :rejoin(a, b) => ids_with(plan, a) + ids_with(plan, b)
  }
}

fn ids_with(plan: Plan, id: Int) -> List<Int> { plan.loose_chunk_with(id)?.ids() else [] }

pub fn Aim.describe(self, plan: Plan) -> Text {
  match self {
    :cut(ids) => "Saw off {ids.size.with_noun("brick", "bricks")}: {price_of_cut(plan, ids)}"
    :chalk(id) =>
      "This {plan.house.bricks[id].material.noun} weighs {plan.house.bricks[id].kilos()} kg"
    :lift(id) => "Pick up this chunk of {ids_with(plan, id).size.with_noun("brick", "bricks")}"
    :rejoin(a, b) => {
      (one, other) = (ids_with(plan, a), ids_with(plan, b))
      count = plan.house.joints.count(
        joint => (one.has(joint.first) and other.has(joint.second))
          or (other.has(joint.first) and one.has(joint.second))
      )
      "Rejoin these chunks: {joints_and_price(count, count * plan.house.joint_price)} back"
    }
  }
}

// One of the postmaster's moves, as in "pack 2×1×1, 4 kg in a new packet, $9".
pub fn describe_move(move: Move, plan: Plan) -> Text {
  match move {
    :cut(ids) => "break off {ids.size.with_noun("brick", "bricks")}: {price_of_cut(plan, ids)}"
    :pack(id, destination, _) => {
      chunk = plan.loose_chunk_with(id) else panic("his chunk isn't on the plot")
      box = match destination {
        :parcel(index) => "box {index + 1}"
        :new_box(size) => "a new {size.name}, ${size.postage}"
      }

      "pack {size_and_weight(chunk)} in {box}"
    }
  }
}

// What it would cost to break these bricks off, as in "3 joints, $6".
pub fn price_of_cut(plan: Plan, ids: [Int]) -> Text {
  count = saw.joints_broken_by(plan, ids).size
  joints_and_price(count, count * plan.house.joint_price)
}
