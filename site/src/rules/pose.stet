import json { Json }
import ./brick { Brick }
import ./chunk { Chunk }
import ./space { Block, Point, origin }
import ./turn { Turn }

const longest_shift = 100

// How a chunk lies in a box. It's turned about the corner of the house's plot, and then shifted.
pub data Pose is Json { turn: Turn = Turn {}, shift: Point = origin } where is_short(shift)

fn is_short(shift: Point) -> Bool {
  -longest_shift <= shift.x <= longest_shift
    and -longest_shift <= shift.y <= longest_shift
    and -longest_shift <= shift.z <= longest_shift
}

pub fn Pose.place(self, brick: Brick) -> Block {
  claim never panics

  turned = @turn.move_block(brick.block)
  Block { low: turned.low.plus(@shift), high: turned.high.plus(@shift) }
}

// The pose that turns a chunk, and puts the lowest corner of its bounds at `corner`.
pub fn at_corner(chunk: Chunk, turn: Turn, corner: Point) -> Pose {
  Pose { turn, shift: corner.minus(turn.move_block(chunk.bounds()).low) }
}

// A chunk keeps its shape in a box. Bricks that touched still do, and none is pushed into another.
pub proof fn keeps_shape(pose: Pose, a: Brick, b: Brick) {
  claim pose.place(a).touches(pose.place(b)) == a.touches(b)
  claim pose.place(a).overlaps(pose.place(b)) == a.block.overlaps(b.block)
}

// No brick shrinks to fit. Its three sides have the lengths that they had, in some order.
pub proof fn keeps_size(pose: Pose, brick: Brick) {
  claim sides_in_order(pose.place(brick)) == sides_in_order(brick.block)
}

// A chunk moves as one. The middle of each brick goes where the same turn and shift take it.
pub proof fn moves_as_one(pose: Pose, brick: Brick) {
  claim twice_middle(pose.place(brick))
    == pose.turn.move(twice_middle(brick.block)).plus(pose.shift).plus(pose.shift)
}

fn twice_middle(block: Block) -> Point { block.low.plus(block.high) }

spec fn sides_in_order(block: Block) -> (Int, Int, Int) {
  (x, y, z) = (block.high.x - block.low.x, block.high.y - block.low.y, block.high.z - block.low.z)
  (shortest, longest) = (min(x, min(y, z)), max(x, max(y, z)))
  (shortest, x + y + z - shortest - longest, longest)
}
