// Turns a chunk into flat faces. It goes a cell at a time, because cells that are all one size can
// be painted from back to front by their middles, and bricks of mixed sizes can't.
import ../rules/brick { Brick, Slope }
import ../rules/chunk { Chunk }
import ../rules/house { House }
import ../rules/space { Axis, Point, point }
import ../search/saw { End }
import ./finish { Patch }
import ./shape { Color }
import ./vector { Vector, vector }

// One of the six sides of a cell.
pub data Side { axis: Axis, end: End }

// What's beyond an edge of a brick: the open air, mortar, or a joint that has been broken or
// mended.
pub type Border = air | mortar(brick: Int, side: Side) | crack(brick: Int) | mended

pub data Edge { from: Vector, to: Vector, border: Border }

pub data Face {
  brick: Int,
  cell_center: Vector,
  corners: List<Vector>,
  normal: Vector,
  color: Color,
  patches: List<Patch>,
  edges: List<Edge>,
}

// A cell of a brick, with all that's needed to tell what lies round it.
type Cell { at: Point, brick: read Brick, chunk: read Chunk, house: read House }

pub fn mesh_of(house: House, chunk: Chunk) -> List<Face> {
  var faces = List<Face>()
  for brick in chunk.bricks {
    for at in brick.block.cells() {
      cell = Cell { at, brick, chunk, house }
      for (corners, normal) in prism(slope_at(brick, at)) {
        if not cell.hides(corners) { faces.push(cell.face(corners, normal)) }
      }
    }
  }

  faces
}

fn slope_at(brick: Brick, at: Point) -> Slope {
  Slope {
    front: brick.slope.front and at.y == brick.block.low.y,
    back: brick.slope.back and at.y == brick.block.high.y - 1,
  }
}

// A cell's outline in y and z, as it's seen from the gable end.
table profile(front: Bool, back: Bool) -> List<(F64, F64)> {
  false | false => [(0.0, 0.0), (1.0, 0.0), (1.0, 1.0), (0.0, 1.0)]
  true  | false => [(0.0, 0.0), (1.0, 0.0), (1.0, 1.0)]
  false | true  => [(0.0, 0.0), (1.0, 0.0), (0.0, 1.0)]
  true  | true  => [(0.0, 0.0), (1.0, 0.0), (0.5, 0.5)]
}

// The corners and the normal of each face of a cell at the origin.
fn prism(slope: Slope) -> List<(List<Vector>, Vector)> {
  across = vector(1.0, 0.0, 0.0)
  left = profile(slope.front, slope.back).map(((y, z)) => vector(0.0, y, z))
  var faces: List<(List<Vector>, Vector)> = [(left, -across), (left.map(it => it + across), across)]
  for i, from in left {
    to = left[(i + 1) % left.size]
    faces.push(([from, to, to + across, from + across], (to - from).cross(across).unit()))
  }

  faces
}

// The sides of a cell at the origin that all these corners lie in.
fn sides_with(corners: [Vector]) -> List<Side> {
  var sides = List<Side>()
  for axis in Axis.all {
    if corners.all(it => it.along(axis) == 0.0) { sides.push(Side { axis, end: :low }) }
    if corners.all(it => it.along(axis) == 1.0) { sides.push(Side { axis, end: :high }) }
  }

  sides
}

fn Cell.next_to(self, side: Side) -> Point {
  step = if side.end == :low { -1 } else { 1 }
  @at.plus(match side.axis {
    :x => point(step, 0, 0)
    :y => point(0, step, 0)
    :z => point(0, 0, step)
  })
}

fn Cell.neighbor(self, side: Side) -> Brick? {
  at = @next_to(side)
  @house.bricks.first_where(brick => brick.block.has(at))
}

fn Cell.hides(self, corners: [Vector]) -> Bool {
  side = sides_with(corners).first() else return false
  other = @neighbor(side) else return false
  is_covered = other.id == @brick.id or slope_at(other, @next_to(side)) == Slope {}
  is_covered and @chunk.has(other.id)
}

fn Cell.face(self, corners: [Vector], normal: Vector) -> Face {
  own_sides = sides_with(corners)
  offset = Vector.of(@at)
  var edges = List<Edge>()
  for i, from in corners {
    to = corners[(i + 1) % corners.size]
    border = @border(sides_with([from, to]).filter(side => not own_sides.has(side))) else continue
    edges.push(Edge { from: from + offset, to: to + offset, border })
  }

  placed = corners.map(corner => corner + offset)
  Face {
    brick: @brick.id,
    cell_center: offset + vector(0.5, 0.5, 0.5),
    corners: placed,
    normal,
    color: finish.color_of(@brick, normal),
    patches: finish.patches_on(@brick, placed, normal),
    edges,
  }
}

// What's beyond an edge that lies in these sides. It's none if the brick itself goes on there.
fn Cell.border(self, sides: [Side]) -> Border? {
  for side in sides {
    other = @neighbor(side) else continue
    if other.id != @brick.id { return @joint_with(other, side) }

    // At the top of a slope, the next row of tiles starts one cell up and one along.
    top = Side { axis: :z, end: :high }
    if side == top or not sides.has(top) { return none }
    return @joint_with(try Cell { ..self, at: @next_to(side) }.neighbor(top), top)
  }

  :air
}

fn Cell.joint_with(self, other: Brick, side: Side) -> Border {
  if @chunk.has(other.id) { :mortar(other.id, side) } else { :crack(other.id) }
}
