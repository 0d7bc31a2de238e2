// What Trim and pack would do to the chunk that's held.
import ../rules/parcel { Parcel }
import ../rules/plan { Plan }
import ../search/saw
import ./hand { Hand }

// `off` has the bricks that would come off, and `price` is for mending the joints that would break.
pub type Trim = ready(off: List<Int>, joints: Int, price: Int) | nothing_left | too_heavy(by: Int)

// It's none if no brick is tinted.
pub fn Trim.of(plan: Plan, parcel: Parcel, hand: Hand) -> Trim? {
  off = hand.misplaced(parcel)
  if off.is_empty() { return none }
  rest = hand.chunk.bricks.filter(brick => not off.has(brick.id))
  if rest.is_empty() { return :nothing_left }
  excess = parcel.kilos() + rest.sum(brick => brick.kilos()) - parcel.size.most_kilos
  if excess > 0 { return :too_heavy(excess) }
  joints = saw.joints_broken_by(plan, off).size
  :ready(off, joints, joints * plan.house.joint_price)
}

pub fn Trim.describe(self) -> Text {
  match self {
    :ready(off, joints, price) =>
      "{off.size.with_noun("brick", "bricks")}, {joints.with_noun("joint", "joints")}, ${price}"
    :nothing_left => "Nothing would be left to pack"
    :too_heavy(excess) => "The rest is too heavy by {excess} kg"
  }
}
