import ./shape { Color, Shape }
import ./vector { Spot, Vector, spot, up, vector }

// Where someone stands, in radians. At a yaw of 0 they face the front of the house.
pub data Orbit { yaw: F64 = 0.55, pitch: F64 = 0.45 }

const radians_per_pixel = 0.008

pub fn Orbit.drag(edit self, dx: F64, dy: F64) {
  @yaw -= dx * radians_per_pixel
  @pitch = (@pitch + dy * radians_per_pixel).clamp(0.12, 1.4)
}

// There's no perspective, so a cell is the same size wherever it is.
pub type Camera {
  pub readonly right: Vector,
  upward: Vector,
  // This points out of the picture, at the viewer.
  pub readonly outward: Vector,
  target: Vector,
  // How much of the picture one cell takes up.
  pub readonly scale: F64,
}

pub fn Camera.new(orbit: Orbit, target: Vector, scale: F64) -> Camera {
  ahead = vector(-orbit.yaw.sin(), orbit.yaw.cos(), 0.0)
  Camera {
    right: vector(orbit.yaw.cos(), orbit.yaw.sin(), 0.0),
    upward: ahead * orbit.pitch.sin() + up * orbit.pitch.cos(),
    outward: up * orbit.pitch.sin() - ahead * orbit.pitch.cos(),
    target,
    scale,
  }
}

pub fn Camera.project(self, place: Vector) -> Spot {
  offset = place - @target
  spot(offset.dot(@right), -offset.dot(@upward)) * @scale
}

// `width` is in cells.
pub fn Camera.line(self, from: Vector, to: Vector, color: Color, width: F64) -> Shape {
  :line(@project(from), @project(to), color, width * @scale)
}

// The place at this height that's seen at `seen`.
pub fn Camera.place_at(self, seen: Spot, height: F64) -> Vector {
  on_screen = @target + (@right * seen.x - @upward * seen.y) / @scale
  on_screen + @outward * ((height - on_screen.z) / @outward.z)
}

pub fn Camera.nearness(self, place: Vector) -> F64 { place.dot(@outward) }

pub fn Camera.faces(self, normal: Vector) -> Bool { normal.dot(@outward) > 0.001 }

// The sun stays over the viewer's left shoulder, so no side of the house is ever in the dark.
pub fn Camera.light_on(self, normal: Vector) -> F64 {
  sun = (@outward * 0.55 - @right * 0.5 + up * 0.6).unit()
  0.8 + 0.3 * normal.dot(sun)
}
