// The house on its old plot, where it's cut up.
import ../rules/house { House }
import ./camera { Camera, Orbit }
import ./facet { Facet, Highlight }
import ./garden { lawn_around }
import ./shape { Shape, back_to_front, picture_size, rgb }
import ./vector { Vector, center_of }

pub const aim_color = rgb(0xffd83d)
pub const chalk = rgb(0x6fe3ff)

pub fn camera_for(house: House, orbit: Orbit) -> Camera {
  plot = house.bounds()
  span = max(2.0 * lawn_around(plot).reach_x, F64(plot.size().z) + 3.6)
  Camera(
    orbit,
    Vector { ..center_of(plot), z: 0.34 * F64(plot.size().z) },
    0.97 * picture_size / span,
  )
}

pub fn picture(
  house: House,
  camera: Camera,
  facets: [Facet],
  highlights: [Highlight],
) -> List<Shape> {
  lawn = lawn_around(house.bounds())
  lawn.ground(camera, house.bounds())
    + back_to_front(facets.map(facet => facet.layer(highlights)) + lawn.bushes(camera))
}
