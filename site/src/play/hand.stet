// A chunk that's being held in a box, but isn't packed yet. It may stick out, or clash with others.
import ../rules/chunk { Chunk }
import ../rules/parcel { Packed, Parcel }
import ../rules/pose
import ../rules/space { Axis, Point, origin, point }
import ../rules/turn { Turn, quarter_turn }
import ../search/fitting { find_pose, turned_size }

// `corner` is the lowest corner of the turned chunk's bounds.
pub data Hand { chunk: Chunk, turn: Turn = Turn {}, corner: Point = origin }

pub fn Hand.holding(item: Packed) -> Hand {
  Hand { chunk: item.chunk, turn: item.pose.turn, corner: space.bounds(item.blocks()).low }
}

pub fn Hand.item(self) -> Packed {
  Packed { chunk: @chunk, pose: pose.at_corner(@chunk, @turn, @corner) }
}

pub fn Hand.size(self) -> Point { turned_size(@chunk, @turn) }

// How far the chunk reaches below the floor of the box.
pub fn Hand.depth(self) -> Int { max(-@corner.z, 0) }

pub fn Hand.turn_about(edit self, axis: Axis, parcel: Parcel) {
  @turn = @turn.then(quarter_turn(axis))
  @settle(parcel)
}

// How much room the box has to spare each way. It's below zero where the chunk is too large.
fn Hand.slack(self, parcel: Parcel) -> Point { parcel.size.inside.minus(@size()) }

// Moves to the lowest place where the chunk fits this way round, and the nearest of those.
pub fn Hand.settle(edit self, parcel: Parcel) {
  from = @corner
  free = parcel.size.room().cells().filter(corner => Hand { ..self, corner }.is_clear(parcel))
  best = free.min_by(it => (it.z, (it.x - from.x).abs() + (it.y - from.y).abs()))
  if best is some(corner) {
    @corner = corner
    return
  }

  slack = @slack(parcel)
  @corner.z = 0
  @slide_to(centered(from.x, slack.x), centered(from.y, slack.y), parcel)
}

// A chunk that's too long for the box starts by sticking out at both ends.
fn centered(position: Int, slack: Int) -> Int {
  if slack >= 0 { position } else { slack / 2 }
}

// Moves across the box, and drops to the lowest height that's free there. If none is, it's held
// level with the rim. A chunk that's too tall keeps its height.
pub fn Hand.slide_to(edit self, x: Int, y: Int, parcel: Parcel) {
  slack = @slack(parcel)
  @corner = point(within(x, slack.x), within(y, slack.y), if slack.z < 0 { @corner.z } else { 0 })
  while @corner.z < slack.z and not @clashes(parcel).is_empty() { @corner.z += 1 }
}

pub fn Hand.raise(edit self, by: Int, parcel: Parcel) {
  @corner.z = within(@corner.z + by, @slack(parcel).z)
}

// Whether or not a chunk is too large, it stops where one end or the other is flush with the box.
fn within(position: Int, slack: Int) -> Int { position.clamp(min(slack, 0), max(slack, 0)) }

// Returns false, and stays as it is, if no turn or place will do.
pub fn Hand.find_fit(edit self, parcel: Parcel) -> Bool {
  found = find_pose(parcel, @chunk) else return false
  self = Hand.holding(Packed { chunk: @chunk, pose: found })
  true
}

fn Hand.is_clear(self, parcel: Parcel) -> Bool {
  @outside(parcel).is_empty() and @clashes(parcel).is_empty()
}

// The bricks that stick out of the box, or are inside another chunk. One that does both is named
// once.
pub fn Hand.tinted(self, parcel: Parcel) -> List<Int> {
  claim every id: Int {
    result.has(id) == any brick in @chunk.bricks {
      brick.id == id and not parcel.is_free(@item().pose.place(brick))
    }
  }

  strays = @outside(parcel) + @clashes(parcel)
  @chunk.ids().filter(id => strays.has(id))
}

fn Hand.outside(self, parcel: Parcel) -> List<Int> {
  claim every id: Int {
    result.has(id) == any brick in @chunk.bricks {
      brick.id == id and not parcel.size.room().contains(@item().pose.place(brick))
    }
  }

  place = @item().pose
  strays = @chunk.bricks.filter(brick => not parcel.size.room().contains(place.place(brick)))
  strays.map(brick => Int(brick.id))
}

fn Hand.clashes(self, parcel: Parcel) -> List<Int> {
  claim every id: Int {
    result.has(id) == any brick in @chunk.bricks {
      brick.id == id and parcel.taken().any(block => block.overlaps(@item().pose.place(brick)))
    }
  }

  place = @item().pose
  taken = parcel.taken()
  strays = @chunk.bricks.filter(brick => taken.any(block => block.overlaps(place.place(brick))))
  strays.map(brick => Int(brick.id))
}
