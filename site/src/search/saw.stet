// Straight cuts. The saw never goes through a brick, so it steps round any that lie across its
// line. A cut is given as the ids of the bricks that it takes off.
import ../rules/bill { bill_for, is_whole }
import ../rules/brick { Brick }
import ../rules/chunk { Chunk, are_together }
import ../rules/house { Joint }
import ../rules/plan { Plan, id_names_one_brick, is_cut }
import ../rules/space { Axis }

part proofs/saw

pub type End = low | high

// The cut along one end of a brick, which takes off that brick and all else that's wholly on its
// side. It's none if that would be the whole chunk.
pub fn cut_along(chunk: Chunk, brick: Brick, axis: Axis, end: End) -> List<Int>? {
  taken = chunk.bricks.filter(other => match end {
    :low => other.block.low.along(axis) >= brick.block.low.along(axis)
    :high => other.block.high.along(axis) <= brick.block.high.along(axis)
  })

  if taken.size == chunk.bricks.size { return none }
  taken.map(other => Int(other.id)).sorted()
}

// Each way to saw a chunk, from the top down and then from side to side.
pub fn cuts_of(chunk: Chunk) -> List<List<Int>> {
  var cuts = List<List<Int>>()
  for axis in Axis.all.reversed() {
    for end in End.all {
      for brick in one_for_each_line(chunk, axis, end) {
        cut = cut_along(chunk, brick, axis, end) else continue
        if not cuts.any(known => is_same_split(chunk, known, cut)) { cuts.push(cut) }
      }
    }
  }

  cuts
}

fn one_for_each_line(chunk: Chunk, axis: Axis, end: End) -> List<Brick> {
  var by_line = Map<Int, Brick>()
  for brick in chunk.bricks {
    corner = if end == :low { brick.block.low } else { brick.block.high }
    by_line[corner.along(axis)] = brick
  }

  by_line.keys().sorted().reversed().map(line => by_line[line])
}

fn is_same_split(chunk: Chunk, a: [Int], b: [Int]) -> Bool {
  a == b or (a.size + b.size == chunk.bricks.size and not a.any(id => b.has(id)))
}

// The joints that are whole now, and that would break if these bricks were broken off.
pub fn joints_broken_by(plan: Plan, ids: [Int]) -> List<Joint> {
  claim result == plan.house.joints.filter(joint => is_crossed(plan, ids, joint))

  taken = Set.of(ids)
  plan.house.joints.filter(
    joint => taken.has(joint.first) != taken.has(joint.second)
      and plan.loose.any(it => it.spans(joint))
  )
}

// The player pays for just the joints that were counted beforehand, and a cut adds no postage.
pub proof fn costs_its_price(plan: Plan, ids: [Int]) {
  spec after = after_cut(plan, ids)
  claim bill_for(after).broken_joints
    == bill_for(plan).broken_joints + joints_broken_by(plan, ids).size
  claim bill_for(after).total
    == bill_for(plan).total + joints_broken_by(plan, ids).size * plan.house.joint_price

  prove every joint in plan.house.joints {
    is_whole(after, joint) == (is_whole(plan, joint) and not is_crossed(plan, ids, joint))
  } by {
    breaks_what_it_crosses(plan, ids, after, joint)
  }

  counts_add(plan, ids, after, plan.house.joints)
}

// Whether a joint is whole on the plot, and just one of its bricks is named.
pub spec fn is_crossed(plan: Plan, ids: [Int], joint: Joint) -> Bool {
  ids.has(joint.first) != ids.has(joint.second)
    and any chunk in plan.loose { chunk.has(joint.first) and chunk.has(joint.second) }
}

// A claim can't make a call that edits, so it calls this.
fn after_cut(take plan: Plan, ids: [Int]) -> Plan {
  plan.break_off(ids)
  plan
}
