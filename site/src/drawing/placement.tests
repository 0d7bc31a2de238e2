import ../rules/space { point }
import ../rules/turn { Turn }

fn is_near(a: Vector, b: Vector) -> Bool { (a - b).length() < 0.000001 }

test "a chunk is drawn just where the rules put it" (turn: Turn) {
  pose = Pose { turn, shift: point(4, -5, 6) }
  expected = turn.move(point(1, 2, 3)).plus(pose.shift)
  expect is_near(Placement.of(pose).move(vector(1.0, 2.0, 3.0)), Vector.of(expected))
}

test "a move starts and ends where it should, and doesn't stretch the chunk" (a: Turn, b: Turn) {
  from = Placement.of(Pose { turn: a })
  to = Placement.of(Pose { turn: b, shift: point(7, 0, 1) })
  (pivot, corner) = (vector(1.0, 1.0, 1.0), vector(4.0, 5.0, 1.0))
  expect is_near(from.toward(to, pivot, 0.0).move(corner), from.move(corner))
  expect is_near(from.toward(to, pivot, 1.0).move(corner), to.move(corner))
  halfway = from.toward(to, pivot, 0.5)
  expect (halfway.move(corner) - halfway.move(pivot)).length().is_near(5.0, 0.000001)
}
