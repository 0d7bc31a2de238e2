// Looks for room in a box. It only suggests a pose, and the box itself has the last word.
import ../rules/chunk { Chunk }
import ../rules/parcel { BoxSize, Parcel }
import ../rules/pose { Pose }
import ../rules/space { Block, Point, origin, point }
import ../rules/turn { Turn, all_turns }

// Which of a box's cells are taken.
type Grid { room: Block, is_taken: List<Bool> }

fn Grid.of(parcel: Parcel) -> Grid {
  room = parcel.size.room()
  var grid = Grid { room, is_taken: List.filled(room.volume(), false) }
  for block in parcel.items.flat_map(item => item.blocks()) {
    for cell in block.cells() { grid.is_taken[grid.index_of(cell)] = true }
  }

  grid
}

fn Grid.index_of(self, cell: Point) -> Int {
  (cell.z * @room.high.y + cell.y) * @room.high.x + cell.x
}

fn Grid.is_free(self, cell: Point) -> Bool { @room.has(cell) and not @is_taken[@index_of(cell)] }

pub const neighbors: List<Point> = [
  point(-1, 0, 0), point(1, 0, 0), point(0, -1, 0), point(0, 1, 0), point(0, 0, -1), point(0, 0, 1),
]

// How many faces of these cells would lie against the box or another chunk, or none if they clash.
fn Grid.snugness(self, cells: [Point], corner: Point) -> Int? {
  if not cells.all(cell => @is_free(cell.plus(corner))) { return none }
  cells.sum(cell => neighbors.count(step => not @is_free(cell.plus(corner).plus(step))))
}

// The snuggest place for a chunk, and the lowest of those. It tries every turn and every position,
// so it's none only if the chunk can't go in.
pub fn find_pose(parcel: Parcel, chunk: Chunk) -> Pose? {
  if parcel.kilos() + chunk.kilos() > parcel.size.most_kilos { return none }
  turns = turns_within(parcel.size, chunk)
  if turns.is_empty() { return none }

  grid = Grid.of(parcel)
  var best: Pose? = none, best_rank = (-1, 0)
  for turn in turns {
    at_origin = pose.at_corner(chunk, turn, origin)
    cells = chunk.bricks.flat_map(brick => at_origin.place(brick).cells())
    for corner in corners(parcel.size, turned_size(chunk, turn)) {
      snugness = grid.snugness(cells, corner) else continue
      if (snugness, -corner.z) > best_rank {
        best = Pose { turn, shift: at_origin.shift.plus(corner) }
        best_rank = (snugness, -corner.z)
      }
    }
  }

  best
}

// Whether the chunk could go in an empty box of this size.
pub fn can_hold(size: BoxSize, chunk: Chunk) -> Bool {
  chunk.kilos() <= size.most_kilos and not turns_within(size, chunk).is_empty()
}

pub fn fits_some_box(chunk: Chunk) -> Bool { BoxSize.all.any(size => can_hold(size, chunk)) }

pub fn cheapest_box(chunk: Chunk) -> BoxSize? {
  BoxSize.all.filter(size => can_hold(size, chunk)).min_by(size => size.postage)
}

pub fn turned_size(chunk: Chunk, turn: Turn) -> Point { turn.move_block(chunk.bounds()).size() }

pub fn turns_within(size: BoxSize, chunk: Chunk) -> List<Turn> {
  bounds = chunk.bounds()
  all_turns.filter(turn => size.room()
    .contains(Block { low: origin, high: turn.move_block(bounds).size() }))
}

fn corners(size: BoxSize, extent: Point) -> List<Point> {
  Block { low: origin, high: size.inside.minus(extent).plus(point(1, 1, 1)) }.cells()
}
