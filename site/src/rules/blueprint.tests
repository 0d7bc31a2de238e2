import ./house { Joint }

// Two courses of running bond. Bricks 0 and 1 are on the ground, and 2, 3 and 4 are on top of them.
pub fn little_wall() -> House { read("aabb abbc", 3) }

test "a wall has a joint wherever two bricks lie face to face" {
  pairs = little_wall().joints.map(joint => (Int(joint.first), Int(joint.second)))
  expect pairs == [(0, 1), (0, 2), (0, 3), (1, 3), (2, 3), (1, 4), (3, 4)]
}

test "two bricks have one joint, however much face they share" {
  expect read("aaa bbb", 1).joints == [Joint { first: 0, second: 1 }]
}

test "a brick weighs by its size and its material" {
  expect read("aassD rrr.D", 1).bricks.map(brick => brick.kilos()) == [4, 6, 2, 3]
}

test "the last line of a drawing is the front of the house" {
  expect read("s\na", 1).bricks.map(brick => brick.material) == [:clay, :stone]
}

test "a tile slopes where it's open to the sky" {
  slopes = read("r .\nq r\np .", 1).bricks.map(brick => (brick.slope.front, brick.slope.back))
  expect slopes == [(true, false), (false, false), (false, true), (true, true)]
}

test "bricks that overlap don't make a house" {
  brick = little_wall().bricks[0]
  expect House.of([brick, Brick { ..brick, id: 1 }], 1) is none
}

test "bricks that aren't numbered in order don't make a house" {
  expect House.of(little_wall().bricks.reversed(), 1) is none
}
