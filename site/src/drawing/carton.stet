// A cardboard box.
import ../rules/parcel { BoxSize }
import ./airmail { airmail_red }
import ./camera { Camera }
import ./shape { Color, Shape, rgb, white }
import ./vector { Vector, up, vector }

const cardboard = rgb(0xe2b97c)
const crease = rgb(0x8a6230)

// A rectangle of cardboard, given by a corner and two sides. Its normal is the way that it faces.
data Sheet { corner: Vector, across: Vector, upward: Vector, normal: Vector }

// `corner` is the lowest corner of the inside.
pub data Carton { size: BoxSize, corner: Vector = Vector {} }

pub fn standing_at(size: BoxSize, middle: Vector) -> Carton {
  Carton { size, corner: middle - Vector { ..Vector.of(size.inside), z: 0.0 } / 2.0 }
}

fn Carton.floor(self) -> Sheet {
  inside = Vector.of(@size.inside)
  Sheet {
    corner: @corner,
    across: Vector { x: inside.x },
    upward: Vector { y: inside.y },
    normal: up,
  }
}

fn Carton.walls(self) -> List<Sheet> {
  corners = @floor().corners()
  List.filled_by(4, i => {
    across = corners[(i + 1) % 4] - corners[i]
    Sheet {
      corner: corners[i],
      across,
      upward: up * F64(@size.inside.z),
      normal: up.cross(across).unit(),
    }
  })
}

// The floor and the far walls, which are ruled in cells. They're painted before what's in the box.
pub fn Carton.far_side(self, camera: Camera) -> List<Shape> {
  var shapes = @floor().ruled(camera, cardboard.lit(0.88))
  for wall in @walls() {
    if not camera.faces(wall.normal) { continue }
    shapes.append(wall.flap().plain(camera, cardboard.lit(0.97)))
    shapes.append(wall.ruled(camera, cardboard))
  }

  shapes
}

// The near walls, which are left clear so that the inside can be seen.
pub fn Carton.near_side(self, camera: Camera) -> List<Shape> {
  near = @walls().filter(wall => not camera.faces(wall.normal))
  near.flat_map(
    wall => [wall.filled(camera, cardboard.faded(0.1))] + wall.outline(camera, crease.faded(0.75))
  )
}

// The outside of the box once it's closed, tied with string and stamped.
pub fn Carton.sealed(self, camera: Camera) -> List<Shape> {
  lid = Sheet { ..@floor(), corner: @corner + up * F64(@size.inside.z) }
  var shapes = List<Shape>()
  for sheet in @walls().map(wall => Sheet { ..wall, normal: -wall.normal }) + [lid] {
    if not camera.faces(sheet.normal) { continue }
    shapes.append(sheet.plain(camera, cardboard))
    shapes.push(sheet.string(camera, sheet.across, sheet.upward))
  }

  shapes + [lid.string(camera, lid.upward, lid.across)] + lid.stamp(camera)
}

pub fn Carton.flattened(self, camera: Camera) -> List<Shape> {
  @floor().plain(camera, cardboard) + @floor().stamp(camera)
}

fn Sheet.stamp(self, camera: Camera) -> List<Shape> {
  [@sticker(0.1, 0.75).filled(camera, white), @sticker(0.2, 0.55).filled(camera, airmail_red)]
}

fn Sheet.string(self, camera: Camera, halfway_along: Vector, length: Vector) -> Shape {
  from = @corner + halfway_along / 2.0
  camera.line(from, from + length, white, 0.08)
}

// A square near the corner.
fn Sheet.sticker(self, margin: F64, side: F64) -> Sheet {
  (across, upward) = (@across.unit(), @upward.unit())
  Sheet {
    corner: @corner + (across + upward) * margin,
    across: across * side,
    upward: upward * side,
    normal: @normal,
  }
}

fn Sheet.flap(self) -> Sheet {
  Sheet {
    corner: @corner + @upward,
    across: @across,
    upward: up * 0.5 - @normal * 0.65,
    normal: up,
  }
}

fn Sheet.corners(self) -> List<Vector> {
  [@corner, @corner + @across, @corner + @across + @upward, @corner + @upward]
}

fn Sheet.filled(self, camera: Camera, color: Color) -> Shape {
  :polygon(@corners().map(corner => camera.project(corner)), color.lit(camera.light_on(@normal)))
}

fn Sheet.outline(self, camera: Camera, color: Color) -> List<Shape> {
  corners = @corners()
  List.filled_by(4, i => camera.line(corners[i], corners[(i + 1) % 4], color, 0.035))
}

fn Sheet.plain(self, camera: Camera, color: Color) -> List<Shape> {
  [@filled(camera, color)] + @outline(camera, crease)
}

fn Sheet.ruled(self, camera: Camera, color: Color) -> List<Shape> {
  var shapes = @plain(camera, color)
  for (along, rule) in [(@across, @upward), (@upward, @across)] {
    for i in 1..along.length().round().to_int_clamped() {
      from = @corner + along.unit() * F64(i)
      shapes.push(camera.line(from, from + rule, crease.faded(0.35), 0.02))
    }
  }

  shapes
}
