// The patch of lawn that a house stands on.
import math { tau }
import ../rules/space { Block }
import ./camera { Camera }
import ./shape { Color, Layer, Shape, ink, rgb }
import ./vector { Vector, center_of, spot, up, vector }

const grass = rgb(0x93bd62)
const soil = rgb(0x8d6845)
const leaves = rgb(0x4f8f4c)
const blossoms: List<Color> = [rgb(0xfff6e0), rgb(0xf6cf4d), rgb(0xee8296)]

// An oval island, given by its middle and how far it reaches from there.
pub data Lawn { center: Vector, reach_x: F64, reach_y: F64 }

pub fn lawn_around(plot: Block) -> Lawn {
  reach = F64(plot.size().x).hypot(F64(plot.size().y)) / 2.0 + 1.3
  Lawn { center: Vector { ..center_of(plot), z: 0.0 }, reach_x: reach, reach_y: reach }
}

fn Lawn.place(self, turns: F64, share: F64) -> Vector {
  @center + vector((turns * tau).cos() * @reach_x, (turns * tau).sin() * @reach_y, 0.0) * share
}

fn Lawn.disc(self, camera: Camera, depth: F64, share: F64, color: Color) -> Shape {
  rim = List.filled_by(64, i => @place(F64(i) / 64.0, share) - up * depth)
  :polygon(rim.map(place => camera.project(place)), color)
}

// All that lies flat, and so is painted before anything that stands on it.
pub fn Lawn.ground(self, camera: Camera, plot: Block) -> List<Shape> {
  var shapes = List<Shape>()
  for i in reverse 1..=8 {
    depth = 0.08 * F64(i)
    color = if i <= 2 { grass.lit(0.78) } else { soil.lit(1.12 - 0.04 * F64(i)) }
    shapes.push(@disc(camera, depth, 1.0 - 0.08 * depth * depth, color))
  }

  shapes.push(@disc(camera, 0.0, 1.0, grass))
  for i in 0..70 {
    // Steps of the golden angle scatter the flowers evenly.
    place = @place(F64(i) * 0.382, 0.95 * (F64(i) / 70.0).sqrt())
    shapes.push(:disc(camera.project(place), camera.scale * 0.045, blossoms[i % blossoms.size]))
  }

  shapes.push(patch(camera, plot, 0.45, ink.faded(0.08)))
  shapes.push(patch(camera, plot, 0.2, rgb(0xcdbd9c)))
  shapes
}

// The ground under a block, and a margin round it.
pub fn patch(camera: Camera, block: Block, margin: F64, color: Color) -> Shape {
  (left, right) = (F64(block.low.x) - margin, F64(block.high.x) + margin)
  (front, back) = (F64(block.low.y) - margin, F64(block.high.y) + margin)
  corners = [(left, front), (right, front), (right, back), (left, back)]
  :polygon(corners.map(((x, y)) => camera.project(vector(x, y, 0.0))), color)
}

// Each bush is given by how far round the rim it stands, as a share of a whole turn.
pub fn Lawn.bushes(self, camera: Camera, places: [F64]) -> List<Layer> {
  places.map(turns => bush(camera, @place(turns, 0.87)))
}

fn bush(camera: Camera, place: Vector) -> Layer {
  foot = camera.project(place)
  clumps = [(0.22, -0.2, 0.28, 0.85), (-0.24, -0.18, 0.26, 1.0), (0.0, -0.38, 0.32, 1.12)]
  Layer {
    nearness: camera.nearness(place),
    shapes: clumps.map(
      ((x, y, radius, light)) => Shape.disc(
        foot + spot(x, y) * camera.scale,
        radius * camera.scale,
        leaves.lit(light),
      )
    ),
  }
}

pub fn person(camera: Camera, place: Vector, is_cheering: Bool = false) -> Layer {
  (foot, scale) = (camera.project(place), camera.scale)
  (coat, skin) = (rgb(0x7b4a8c), rgb(0xe0a982))
  var shapes = List<Shape>()
  for side in [-1.0, 1.0] {
    hand = foot + spot(0.45 * side, if is_cheering { -1.5 } else { -0.65 }) * scale
    shapes.push(
      :line(
        foot + spot(0.12 * side, -0.4) * scale,
        foot + spot(0.13 * side, 0.0) * scale,
        ink,
        0.11 * scale,
      )
    )
    shapes.push(:line(foot + spot(0.12 * side, -1.08) * scale, hand, coat, 0.12 * scale))
    shapes.push(:disc(hand, 0.08 * scale, skin))
  }

  outline = [spot(-0.16, -1.15), spot(0.16, -1.15), spot(0.33, -0.35), spot(-0.33, -0.35)]
  shapes.push(:polygon(outline.map(corner => foot + corner * scale), coat))
  shapes.push(:disc(foot + spot(0.0, -1.4) * scale, 0.22 * scale, rgb(0xece8e0)))
  shapes.push(:disc(foot + spot(0.0, -1.32) * scale, 0.18 * scale, skin))
  Layer { nearness: camera.nearness(Vector { ..place, z: 0.0 }), shapes }
}
