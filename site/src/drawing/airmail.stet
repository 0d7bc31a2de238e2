// The things in the sky over the new plot.
import math { pi }
import ./camera { Camera }
import ./shape { Color, Shape, ink, rgb, white }
import ./vector { Spot, Vector, spot, up }

pub const airmail_red = rgb(0xd2452f)
pub const airmail_blue = rgb(0x28508f)

const silks: List<Color> = [
  airmail_red,
  white,
  airmail_blue,
  white,
  airmail_blue,
  white,
  airmail_red,
]

// A canopy whose cords run down to `hook`. It looks the same from every side, so it's drawn flat.
pub fn parachute(camera: Camera, hook: Vector, radius_in_cells: F64) -> List<Shape> {
  radius = radius_in_cells * camera.scale
  foot = camera.project(hook)
  middle = foot - spot(0.0, radius * 0.85)
  seams = List.filled_by(
    silks.size + 1,
    i => seam(middle, radius, -(pi * F64(i) / F64(silks.size)).cos()),
  )
  var shapes = seams.map(it => Shape.line(foot, it[0], ink.faded(0.55), 0.03 * camera.scale))
  for i, silk in silks {
    shapes.push(:polygon(seams[i] + seams[i + 1].reversed(), silk.lit(1.04 - 0.025 * F64(i))))
  }

  shapes
}

// A line from a canopy's hem to its crown. `across` is -1 at the left edge, and 1 at the right.
fn seam(middle: Spot, radius: F64, across: F64) -> List<Spot> {
  List.filled_by(9, i => {
    angle = pi / 2.0 * F64(i) / 8.0
    middle + spot(across * angle.cos(), -0.8 * angle.sin()) * radius
  })
}

// The smoke from a chimney whose fire was lit this many seconds ago.
pub fn smoke(camera: Camera, chimney: Vector, seconds: F64) -> List<Shape> {
  var shapes = List<Shape>()
  for puff in 0..6 {
    since_first = seconds / 3.0 - F64(puff) / 6.0
    if since_first < 0.0 { continue }
    age = since_first.floor_mod(1.0)
    place = chimney + up * (0.3 + 2.2 * age) + camera.right * (1.2 * age * age)
    shapes.push(
      :disc(camera.project(place), (0.2 + 0.4 * age) * camera.scale, white.faded(0.9 - 0.9 * age))
    )
  }

  shapes
}
