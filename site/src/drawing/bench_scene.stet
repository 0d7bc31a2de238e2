// The open box on the packing bench.
import ../rules/chunk { Chunk }
import ../rules/parcel { BoxSize }
import ./camera { Camera, Orbit }
import ./carton { Carton }
import ./facet { Facet, Highlight, brought_forward, layers_of }
import ./garden { patch }
import ./shape { Shape, back_to_front, ink, picture_size, rgb }
import ./vector { Vector, center_of }

pub const first_orbit = Orbit { yaw: 0.55, pitch: 0.55 }

pub const dim_color = rgb(0x3a4450)
const tint_color = rgb(0xff0a78)

// The view only draws back for a chunk that's far too large, and doesn't change as that's turned.
// If the chunk is `depth` cells below the floor, the view follows it most of the way down.
pub fn camera_for(size: BoxSize, held: Chunk?, orbit: Orbit, depth: F64 = 0.0) -> Camera {
  box_span = max(Vector.of(size.inside).length() + 1.4, 7.0)
  held_span = if held is some(chunk) {
    Vector.of(chunk.bounds().size()).length() * 1.45
  } else {
    0.0
  }

  span = max(box_span, held_span)
  target = center_of(size.room()) + Vector { z: 0.2 + (span - box_span) * 0.3 - depth * 0.8 }
  Camera(orbit, target, picture_size / span)
}

// The held bricks that are `tinted` show through whatever is packed, and through any `glow`, so
// only the held chunk itself can hide them.
pub fn picture(
  size: BoxSize,
  camera: Camera,
  packed: [Facet],
  held: [Facet],
  tinted: [Int],
  highlights: [Highlight] = [],
  glow: [Shape] = [],
) -> List<Shape> {
  tint = Highlight { bricks: tinted, color: tint_color }
  in_front: List<Shape> = if tinted.is_empty() or packed.is_empty() {
    []
  } else {
    [brought_forward(held, tint)]
  }

  carton = Carton { size }
  shadow = [0.12, 0.24, 0.36].map(margin => patch(camera, size.room(), margin, ink.faded(0.06)))
  shadow
    + carton.far_side(camera)
    + back_to_front(layers_of(packed + held, highlights: highlights + [tint]))
    + glow
    + in_front
    + carton.near_side(camera)
}
