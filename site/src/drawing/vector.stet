import ../rules/space { Axis, Block, Point }

// A place in the scene, measured in cells.
pub data Vector { x: F64 = 0.0, y: F64 = 0.0, z: F64 = 0.0 }
pub Vector is vector

pub const up = Vector { z: 1.0 }

pub fn vector(x: F64, y: F64, z: F64) -> Vector { Vector { x, y, z } }

pub fn Vector.of(point: Point) -> Vector { vector(F64(point.x), F64(point.y), F64(point.z)) }

pub fn center_of(block: Block) -> Vector { (Vector.of(block.low) + Vector.of(block.high)) / 2.0 }

pub fn Vector.along(self, axis: Axis) -> F64 {
  match axis {
    :x => @x
    :y => @y
    :z => @z
  }
}

pub fn Vector.dot(self, other: Vector) -> F64 { @x * other.x + @y * other.y + @z * other.z }

pub fn Vector.cross(self, other: Vector) -> Vector {
  vector(@y * other.z - @z * other.y, @z * other.x - @x * other.z, @x * other.y - @y * other.x)
}

pub fn Vector.length(self) -> F64 { @dot(self).sqrt() }

pub fn Vector.unit(self) -> Vector { self / @length() }

pub fn Vector.toward(self, other: Vector, share: F64) -> Vector { self + (other - self) * share }

// A place in a picture, measured from its middle, with y pointing down.
pub data Spot { x: F64 = 0.0, y: F64 = 0.0 }
pub Spot is vector

pub fn spot(x: F64, y: F64) -> Spot { Spot { x, y } }

pub fn Spot.distance_to(self, other: Spot) -> F64 { (@x - other.x).hypot(@y - other.y) }

pub fn Spot.distance_to_line(self, from: Spot, to: Spot) -> F64 {
  (along, offset) = (to - from, self - from)
  squared = max(along.x * along.x + along.y * along.y, 0.000001)
  share = ((offset.x * along.x + offset.y * along.y) / squared).clamp(0.0, 1.0)
  offset.distance_to(along * share)
}

// The polygon has to be convex, but may be wound either way.
pub fn Spot.is_within(self, corners: [Spot]) -> Bool {
  var has_left = false, has_right = false
  for i, from in corners {
    (along, offset) = (corners[(i + 1) % corners.size] - from, self - from)
    side = along.x * offset.y - along.y * offset.x
    if side < 0.0 { has_left = true }
    if side > 0.0 { has_right = true }
  }

  has_left != has_right
}
