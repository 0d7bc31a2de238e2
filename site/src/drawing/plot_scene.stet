// The house on its old plot, where it's cut up.
import ../rules/chunk { Chunk, chunks_of }
import ../rules/house { House }
import ./camera { Camera, Orbit }
import ./facet { Facet, Highlight, facets_of, layers_of, seen_through }
import ./garden { lawn_around }
import ./mesh { mesh_of }
import ./shape { Shape, back_to_front, picture_size, rgb }
import ./vector { Vector, center_of }

pub const aim_color = rgb(0xffd83d)
pub const chalk = rgb(0x6fe3ff)
pub const shown_color = rgb(0xd24dff)

pub fn camera_for(house: House, orbit: Orbit) -> Camera {
  plot = house.bounds()
  span = max(2.0 * lawn_around(plot).reach_x, F64(plot.size().z) + 3.6)
  Camera(
    orbit,
    Vector { ..center_of(plot), z: 0.34 * F64(plot.size().z) },
    0.97 * picture_size / span,
  )
}

// `gone` is what has been packed. A trace of it stays, to show where it stood.
pub fn picture(
  house: House,
  camera: Camera,
  facets: [Facet],
  gone: [Facet],
  highlights: [Highlight],
) -> List<Shape> {
  lawn = lawn_around(house.bounds())
  layers = layers_of(facets, highlights: highlights) + gone.map(facet => facet.ghost())
  lawn.ground(camera, house.bounds())
    + back_to_front(layers + lawn.bushes(camera, [0.03, 0.2, 0.27, 0.47, 0.54, 0.97]))
}

// The bricks of a shown cut, if the rest of the house hides them.
pub fn glow(house: House, camera: Camera, facets: [Facet], ids: [Int]) -> List<Shape> {
  chunks = chunks_of(house.bricks.filter(brick => ids.has(brick.id)))
  seen_through(
    facets,
    facets_of(chunks.flat_map(chunk => mesh_of(house, chunk)), camera),
    shown_color,
  )
}

pub fn thumbnail(house: House, chunk: Chunk) -> List<Shape> {
  span = max(Vector.of(chunk.bounds().size()).length(), 3.0)
  camera = Camera(Orbit {}, center_of(chunk.bounds()), picture_size / span)
  back_to_front(layers_of(facets_of(mesh_of(house, chunk), camera)))
}
