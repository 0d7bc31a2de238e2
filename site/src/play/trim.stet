// What Trim and pack would do to the chunk that's held.
import ../rules/bill { bill_for, is_whole }
import ../rules/brick { Brick }
import ../rules/chunk { Chunk, are_together, chunks_of, copies_in }
import ../rules/house { Joint }
import ../rules/parcel { Packed, Parcel }
import ../rules/plan { Destination, Plan, id_names_one_brick, is_put_in, is_trimmed, posed }
import ../rules/pose { Pose }
import ../search/saw
import ./hand { Hand }
import ./pieces { joints_and_price }

part proofs/trim

pub type Trim = ready(Terms) | nothing_left | too_heavy(by: Int)

// `off` has the bricks that would come off, and `price` is for mending the joints that would break.
// `kilos_left` is what the rest of the chunk weighs.
pub data Terms { off: List<Int>, joints: Int, price: Int, kilos_left: Int }

// It's none if no brick is tinted.
pub fn Trim.of(plan: Plan, parcel: Parcel, hand: Hand) -> Trim? {
  spec tinted = hand.tinted(parcel)
  spec kilos_left = hand.chunk.bricks.filter(it => not tinted.has(it.id)).sum(it => it.kilos())
  spec is_any_left = any brick in hand.chunk.bricks { not tinted.has(brick.id) }
  claim (result is none) == tinted.is_empty()
  claim if result is some(:ready(terms)) {
    every id in terms.off { hand.chunk.has(id) }
  }

  // The reason for disabling it is a true one, and it's disabled whenever there's a reason.
  claim match result {
    some(:nothing_left) => not is_any_left
    some(:too_heavy(by)) =>
      is_any_left and by > 0 and parcel.kilos() + kilos_left == parcel.size.most_kilos + by
    some(:ready(terms)) => terms.joints == saw.joints_broken_by(plan, terms.off).size
      and terms.price == terms.joints * plan.house.joint_price
      and terms.off == tinted
      and terms.kilos_left == kilos_left
      and is_any_left
      and parcel.kilos() + kilos_left <= parcel.size.most_kilos
    none => true
  }

  off = hand.tinted(parcel)
  if off.is_empty() { return none }
  rest = hand.chunk.bricks.filter(brick => not off.has(brick.id))
  if rest.is_empty() { return :nothing_left }
  kilos = rest.sum(brick => brick.kilos())
  prove identical(rest, hand.chunk.bricks.filter(it => not tinted.has(it.id)))
  excess = parcel.kilos() + kilos - parcel.size.most_kilos
  if excess > 0 { return :too_heavy(excess) }
  joints = saw.joints_broken_by(plan, off).size
  :ready(Terms { off, joints, price: joints * plan.house.joint_price, kilos_left: kilos })
}

pub fn Trim.describe(self) -> Text {
  match self {
    :ready(Terms { off, joints, price, .. }) =>
      "{off.size.with_noun("brick", "bricks")}, {joints_and_price(joints, price)}"
    :nothing_left => "Nothing would be left to pack"
    :too_heavy(excess) => "The rest is too heavy by {excess} kg"
  }
}

pub spec fn postage_for(destination: Destination) -> Int {
  if destination is :new_box(size) { size.postage } else { 0 }
}

// A trim costs what it would to chisel off the same bricks, and the postage of a new box.
pub proof fn costs_its_price(
  plan: Plan,
  item: Packed,
  off: [Int],
  destination: Destination,
  after: Plan,
) {
  require identical(after.house, plan.house) and is_trimmed(plan, item, off, destination, after)
  require every id in off { item.chunk.has(id) }

  spec joints = saw.joints_broken_by(plan, off).size
  claim bill_for(after).broken_joints == bill_for(plan).broken_joints + joints
  claim bill_for(after).total
    == bill_for(plan).total + joints * plan.house.joint_price + postage_for(destination)

  prove every joint in plan.house.joints {
    is_whole(after, joint) == (is_whole(plan, joint) and not saw.is_crossed(plan, off, joint))
  } by {
    breaks_what_it_crosses(plan, item, off, destination, after, joint)
  }

  saw.counts_add(plan, off, after, plan.house.joints)
  prove bill_for(after).postage == bill_for(plan).postage + postage_for(destination)
}
