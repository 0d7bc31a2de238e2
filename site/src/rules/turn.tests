import ./space { origin }

expect all_turns.size == 24
expect all_turns[0] == Turn {}
expect quarter_turn(:z).move(point(1, 0, 5)) == point(0, 1, 5)

test "no turn is a mirror image" (turn: Turn) {
  (a, b) = (turn.move(point(1, 0, 0)), turn.move(point(0, 1, 0)))
  cross = point(a.y * b.z - a.z * b.y, a.z * b.x - a.x * b.z, a.x * b.y - a.y * b.x)
  expect turn.move(point(0, 0, 1)) == cross
}

test "two turns combine into one" (first: Turn, second: Turn, x: i8, y: i8, z: i8) {
  from = point(x, y, z)
  expect first.then(second).move(from) == second.move(first.move(from))
}

test "a turned block keeps its volume" (turn: Turn) {
  expect turn.move_block(Block { low: origin, high: point(2, 3, 5) }).volume() == 30
}
