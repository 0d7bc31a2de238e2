import ./brick { Brick }
import ./space { Block, Point }

// The mortar between two bricks that lie face to face, however large that face is.
pub data Joint { first: Size, second: Size }

pub type JointPrice = Int where 1 <= it <= 100

pub type House {
  pub readonly bricks: List<Brick>,
  pub readonly joints: List<Joint>,
  pub readonly joint_price: JointPrice,
}
  // A brick's id is its position, so no two bricks are equal.
  claim every i in 0..@bricks.size { @bricks[i].id == i }
  claim share_no_cell(@bricks)
  // There's one joint for each pair of bricks that touch, and there are no others.
  claim every joint: Joint {
    @joints.count_of(joint) == if is_joint(@bricks, joint) { 1 } else { 0 }
  }

spec fn share_no_cell(bricks: [Brick]) -> Bool {
  every a in bricks {
    every b in bricks {
      a.id == b.id or not any cell: Point { a.block.has(cell) and b.block.has(cell) }
    }
  }
}

fn are_apart(bricks: [Brick]) -> Bool {
  claim result == share_no_cell(bricks)

  bricks.all(a => bricks.all(b => a.id == b.id or not a.block.overlaps(b.block)))
}

pub spec fn is_joint(bricks: [Brick], joint: Joint) -> Bool {
  joint.first < joint.second < bricks.size
    and bricks[joint.first].block.touches(bricks[joint.second].block)
}

// Returns none if two of the bricks overlap, or if they aren't numbered in order from 0.
pub fn House.of(bricks: [Brick], joint_price: JointPrice) -> House? {
  claim (result is not none)
    == ((every i in 0..bricks.size { bricks[i].id == i }) and share_no_cell(bricks))
  claim if result is some(house) { house.bricks == bricks and house.joint_price == joint_price }

  for i, brick in bricks {
    if brick.id != i { return none }
  }

  if not are_apart(bricks) { return none }
  House { bricks, joints: find_joints(bricks), joint_price }
}

pub fn House.bounds(self) -> Block { space.bounds(@bricks.map(brick => brick.block)) }

fn find_joints(bricks: [Brick]) -> List<Joint> {
  claim every joint: Joint {
    result.count_of(joint) == if is_joint(bricks, joint) { 1 } else { 0 }
  }

  var joints = List<Joint>()
  for second in 0..bricks.size {
    for first in 0..second {
      invariant every joint: Joint {
        is_passed = joint.second < second or (joint.second == second and joint.first < first)
        joints.count_of(joint) == if is_joint(bricks, joint) and is_passed { 1 } else { 0 }
      }

      if bricks[first].touches(bricks[second]) { joints.push(Joint { first, second }) }
    }
  }

  joints
}
