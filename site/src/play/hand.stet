// A chunk that's being held in a box, but isn't packed yet. It may stick out, or clash with others.
import ../rules/chunk { Chunk }
import ../rules/parcel { Packed, Parcel }
import ../rules/pose
import ../rules/space { Axis, Point, origin, point }
import ../rules/turn { Turn, quarter_turn }
import ../search/fitting { find_pose, turned_size }

// `corner` is the lowest corner of the turned chunk's bounds.
pub data Hand { chunk: Chunk, turn: Turn = Turn {}, corner: Point = origin }

pub fn Hand.holding(item: Packed) -> Hand {
  Hand { chunk: item.chunk, turn: item.pose.turn, corner: space.bounds(item.blocks()).low }
}

pub fn Hand.item(self) -> Packed {
  Packed { chunk: @chunk, pose: pose.at_corner(@chunk, @turn, @corner) }
}

pub fn Hand.size(self) -> Point { turned_size(@chunk, @turn) }

pub fn Hand.turn_about(edit self, axis: Axis, parcel: Parcel) {
  @turn = @turn.then(quarter_turn(axis))
  @settle(parcel)
}

// Moves to the lowest place where the chunk fits this way round, and the nearest of those.
pub fn Hand.settle(edit self, parcel: Parcel) {
  from = @corner
  free = parcel.size.room().cells().filter(corner => Hand { ..self, corner }.is_clear(parcel))
  best = free.min_by(it => (it.z, (it.x - from.x).abs() + (it.y - from.y).abs()))
  if best is some(corner) { @corner = corner } else { @slide_to(from.x, from.y, parcel) }
}

// Moves across the box, and drops to the lowest height that's free there. If none is, it's held
// level with the rim.
pub fn Hand.slide_to(edit self, x: Int, y: Int, parcel: Parcel) {
  slack = parcel.size.inside.minus(@size())
  @corner = point(within(x, slack.x), within(y, slack.y), 0)
  while @corner.z < slack.z and not @clashes(parcel).is_empty() { @corner.z += 1 }
}

// A chunk that's too long for the box sticks out at both ends.
fn within(position: Int, slack: Int) -> Int {
  if slack >= 0 { position.clamp(0, slack) } else { slack / 2 }
}

pub fn Hand.raise(edit self, by: Int, parcel: Parcel) {
  @corner.z = (@corner.z + by).clamp(0, max(parcel.size.inside.z - @size().z, 0))
}

// Returns false, and stays as it is, if no turn or place will do.
pub fn Hand.find_fit(edit self, parcel: Parcel) -> Bool {
  found = find_pose(parcel, @chunk) else return false
  self = Hand.holding(Packed { chunk: @chunk, pose: found })
  true
}

fn Hand.is_clear(self, parcel: Parcel) -> Bool {
  @outside(parcel).is_empty() and @clashes(parcel).is_empty()
}

// The bricks that stick out of the box, or are inside another chunk.
pub fn Hand.misplaced(self, parcel: Parcel) -> List<Int> { @outside(parcel) + @clashes(parcel) }

fn Hand.outside(self, parcel: Parcel) -> List<Int> {
  place = @item().pose
  strays = @chunk.bricks.filter(brick => not parcel.size.room().contains(place.place(brick)))
  strays.map(brick => Int(brick.id))
}

fn Hand.clashes(self, parcel: Parcel) -> List<Int> {
  place = @item().pose
  taken = parcel.items.flat_map(item => item.blocks())
  strays = @chunk.bricks.filter(brick => taken.any(block => block.overlaps(place.place(brick))))
  strays.map(brick => Int(brick.id))
}
