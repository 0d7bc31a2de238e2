import ./blueprint
import ./chunk { chunks_of }
import ./pose
import ./turn { Turn }

pub fn chunk_from(drawing: Str) -> Chunk { chunks_of(blueprint.read(drawing, 1).bricks)[0] }

fn lying(drawing: Str, corner: Point, turn: Turn = Turn {}) -> Packed {
  piece = chunk_from(drawing)
  Packed { chunk: piece, pose: pose.at_corner(piece, turn, corner) }
}

test "a wall only goes in a flat box once it's laid down" {
  flat = Parcel(:flat)
  expect flat.misfit(lying("aabb abba", origin)) == :sticks_out
  expect flat.misfit(lying("aabb abba", origin, turn: Turn { x: 1 })) is none
}

test "a chunk may reach each side of its box, but not pass it" {
  packet = Parcel(:packet)
  expect packet.misfit(lying("aa", point(1, 1, 1))) is none
  for corner in [point(2, 1, 1), point(1, 2, 1), point(1, 1, 2), point(-1, 0, 0), point(0, 0, -1)] {
    expect packet.misfit(lying("aa", corner)) == :sticks_out
  }
}

test "chunks can interlock, but can't overlap" {
  var packet = Parcel(:packet)
  expect packet.add(lying("aa a.", origin))
  expect packet.misfit(lying(".a aa", origin)) == :collides
  expect not packet.add(lying(".a aa", origin))
  expect packet.add(lying(".a aa", point(1, 0, 0)))
  expect packet.items.size == 2
}

test "a box takes exactly its weight limit, and no more" {
  var packet = Parcel(:packet)
  expect packet.add(lying("ss ss", origin))
  expect packet.add(lying("a", point(0, 1, 0)))
  expect packet.kilos() == 14
  expect packet.misfit(lying("r", point(2, 1, 1))) == :too_heavy
  _ = packet.remove(1)
  expect packet.misfit(lying("r", point(2, 1, 1))) is none
}

test "a chunk's corner goes where it's asked, however it's turned" (turn: Turn) {
  item = lying("..aabb ..abb.", point(3, 1, 2), turn: turn)
  expect space.bounds(item.blocks()).low == point(3, 1, 2)
}
