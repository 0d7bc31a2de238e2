// Whole-number geometry. Across is x, from front to back is y, and up is z.
import json { Json }

pub type Axis = x | y | z

// A corner of the grid. It also names the cell that has this as its lowest corner.
pub data Point is Json { x: Int, y: Int, z: Int }

pub const origin = Point { x: 0, y: 0, z: 0 }

pub fn point(x: Int, y: Int, z: Int) -> Point { Point { x, y, z } }

pub fn Point.plus(self, other: Point) -> Point { point(@x + other.x, @y + other.y, @z + other.z) }
pub fn Point.minus(self, other: Point) -> Point { point(@x - other.x, @y - other.y, @z - other.z) }

pub fn Point.along(self, axis: Axis) -> Int {
  match axis {
    :x => @x
    :y => @y
    :z => @z
  }
}

pub fn lowest(a: Point, b: Point) -> Point { point(min(a.x, b.x), min(a.y, b.y), min(a.z, b.z)) }
pub fn highest(a: Point, b: Point) -> Point { point(max(a.x, b.x), max(a.y, b.y), max(a.z, b.z)) }

// The cells from `low` up to, but not including, `high`.
pub data Block { low: Point, high: Point }
  where low.x < high.x and low.y < high.y and low.z < high.z

pub fn Block.size(self) -> Point { @high.minus(@low) }

pub fn Block.volume(self) -> Int {
  size = @size()
  size.x * size.y * size.z
}

// Every claim about space comes down to this.
pub fn Block.has(self, cell: Point) -> Bool {
  claim result == every axis: Axis { @low.along(axis) <= cell.along(axis) < @high.along(axis) }

  @low.x <= cell.x < @high.x and @low.y <= cell.y < @high.y and @low.z <= cell.z < @high.z
}

pub fn Block.cells(self) -> List<Point> {
  var cells = List<Point>()
  for z in @low.z..@high.z {
    for y in @low.y..@high.y {
      for x in @low.x..@high.x { cells.push(point(x, y, z)) }
    }
  }

  cells
}

pub fn Block.contains(self, inner: Block) -> Bool {
  claim result == every cell: Point {
    if inner.has(cell) { @has(cell) }
  }

  // If any of its cells is outside, one of these two is.
  prove inner.has(inner.low) and inner.has(inner.high.minus(point(1, 1, 1)))

  @low.x <= inner.low.x
    and inner.high.x <= @high.x
    and @low.y <= inner.low.y
    and inner.high.y <= @high.y
    and @low.z <= inner.low.z
    and inner.high.z <= @high.z
}

pub fn Block.overlaps(self, other: Block) -> Bool {
  claim result == any cell: Point { @has(cell) and other.has(cell) }

  // If they have any cell in common, they have this one.
  cell = highest(@low, other.low)
  @has(cell) and other.has(cell)
}

// Whether the two lie face to face. Meeting at an edge or a corner doesn't count.
pub fn Block.touches(self, other: Block) -> Bool {
  claim result
    == (not @overlaps(other) and any a: Point {
      any b: Point { @has(a) and other.has(b) and steps_apart(a, b) == 1 }
    })

  // These two cells are as near as any that the blocks have.
  spec near = @cell_nearest(other.low)
  spec far = other.cell_nearest(near)
  prove @has(near) and other.has(far)

  (@meets(other, :x) and @shares(other, :y) and @shares(other, :z))
    or (@shares(other, :x) and @meets(other, :y) and @shares(other, :z))
    or (@shares(other, :x) and @shares(other, :y) and @meets(other, :z))
}

spec fn steps_apart(a: Point, b: Point) -> Int {
  (a.x - b.x).abs() + (a.y - b.y).abs() + (a.z - b.z).abs()
}

spec fn Block.cell_nearest(self, to: Point) -> Point {
  point(
    to.x.clamp(@low.x, @high.x - 1),
    to.y.clamp(@low.y, @high.y - 1),
    to.z.clamp(@low.z, @high.z - 1),
  )
}

fn Block.shares(self, other: Block, axis: Axis) -> Bool {
  @low.along(axis) < other.high.along(axis) and other.low.along(axis) < @high.along(axis)
}

fn Block.meets(self, other: Block, axis: Axis) -> Bool {
  @high.along(axis) == other.low.along(axis) or other.high.along(axis) == @low.along(axis)
}

// The smallest block that holds all of these, of which there has to be one at least.
pub fn bounds(blocks: [Block]) -> Block {
  require not blocks.is_empty()

  var all = blocks[0]
  for block in blocks {
    all = Block { low: lowest(all.low, block.low), high: highest(all.high, block.high) }
  }

  all
}
