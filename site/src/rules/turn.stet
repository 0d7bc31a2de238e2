// The 24 ways to turn a chunk. Each is made of quarter turns, so none is a mirror image.
import json { Json }
import ./space { Axis, Block, Point, highest, lowest, point }

pub type Quarters = Int where 0 <= it <= 3

// So many quarter turns about x, then about y, and then about z.
pub data Turn is Json { x: Quarters = 0, y: Quarters = 0, z: Quarters = 0 }

pub const all_turns: List<Turn> = distinct_turns()

// No two different turns take this point to the same place.
const probe = point(1, 2, 3)

fn distinct_turns() -> List<Turn> {
  var turns = List<Turn>()
  for n in 0..64 {
    turn = Turn { z: n % 4, x: n / 4 % 4, y: n / 16 }
    if not turns.any(known => known.move(probe) == turn.move(probe)) { turns.push(turn) }
  }

  turns
}

fn rotate(a: Int, b: Int, quarters: Quarters) -> (Int, Int) {
  match quarters {
    0 => (a, b)
    1 => (-b, a)
    2 => (-a, -b)
    else => (b, -a)
  }
}

pub fn Turn.move(self, from: Point) -> Point {
  (tipped_y, tipped_z) = rotate(from.y, from.z, @x)
  (z, rolled_x) = rotate(tipped_z, from.x, @y)
  (x, y) = rotate(rolled_x, tipped_y, @z)
  point(x, y, z)
}

pub fn Turn.move_block(self, block: Block) -> Block {
  (a, b) = (@move(block.low), @move(block.high))
  Block { low: lowest(a, b), high: highest(a, b) }
}

pub fn quarter_turn(axis: Axis) -> Turn {
  match axis {
    :x => Turn { x: 1 }
    :y => Turn { y: 1 }
    :z => Turn { z: 1 }
  }
}

// The one turn that does the same as this one followed by `next`.
pub fn Turn.then(self, next: Turn) -> Turn {
  target = next.move(@move(probe))
  all_turns.first_where(turn => turn.move(probe) == target) else panic("a turn is missing")
}

// No turn is a mirror image. It carries each point along with the three axes, and leaves those
// right-handed.
pub proof fn never_mirrors(turn: Turn, x: i32, y: i32, z: i32) {
  spec a = turn.move(point(1, 0, 0))
  spec b = turn.move(point(0, 1, 0))
  spec c = turn.move(point(0, 0, 1))
  spec to = turn.move(point(x, y, z))
  claim (c.x, c.y, c.z) == (a.y * b.z - a.z * b.y, a.z * b.x - a.x * b.z, a.x * b.y - a.y * b.x)
  claim to.x == x * a.x + y * b.x + z * c.x
    and to.y == x * a.y + y * b.y + z * c.y
    and to.z == x * a.z + y * b.z + z * c.z
}
