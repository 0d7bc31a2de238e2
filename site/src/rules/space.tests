type Coordinate = Int where -2 <= it <= 2
type Length = Int where 1 <= it <= 3

pub data SmallBlock { x: Coordinate, y: Coordinate, z: Coordinate, w: Length, d: Length, h: Length }

pub fn SmallBlock.block(self) -> Block {
  Block { low: point(@x, @y, @z), high: point(@x + @w, @y + @d, @z + @h) }
}

fn steps_between(a: Point, b: Point) -> Int {
  (a.x - b.x).abs() + (a.y - b.y).abs() + (a.z - b.z).abs()
}

test "blocks touch when their nearest cells are one step apart" (a: SmallBlock, b: SmallBlock) {
  steps = a.block().cells().flat_map(from => b.block().cells().map(to => steps_between(from, to)))
  expect a.block().touches(b.block()) == (steps.min() == 1)
  expect a.block().overlaps(b.block()) == (steps.min() == 0)
}

test "blocks that meet at an edge don't touch" {
  cube = Block { low: origin, high: point(1, 1, 1) }
  expect cube.touches(Block { low: point(1, 0, 0), high: point(3, 1, 1) })
  expect not cube.touches(Block { low: point(1, 1, 0), high: point(3, 2, 1) })
}

test "the bounds of two blocks hold both" (a: SmallBlock, b: SmallBlock) {
  all = bounds([a.block(), b.block()])
  expect all.contains(a.block()) and all.contains(b.block())
  expect all.cells().size == all.volume()
}
