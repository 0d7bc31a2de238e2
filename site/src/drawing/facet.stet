// The faces that a camera can see, flattened into its picture.
import ./camera { Camera }
import ./finish { Patch }
import ./mesh { Border, Face }
import ./placement { Placement, unmoved }
import ./shape { Color, Layer, Shape, ink, rgb }
import ./vector { Spot }

pub data Seam { from: Spot, to: Spot, border: Border }

pub data Facet {
  brick: Int,
  nearness: F64,
  // The face itself comes first, and then the details on it.
  areas: List<(List<Spot>, Color)>,
  seams: List<Seam>,
  light: F64,
  scale: F64,
}

const mortar_color = rgb(0xf3e8d2)

pub fn facets_of(mesh: [Face], camera: Camera, placement: Placement = unmoved) -> List<Facet> {
  seen = mesh.filter(face => camera.faces(placement.rotate(face.normal)))
  seen.map(face => flatten(face, camera, placement))
}

fn flatten(face: Face, camera: Camera, placement: Placement) -> Facet {
  patches = [Patch { corners: face.corners, color: face.color }] + face.patches
  Facet {
    brick: face.brick,
    nearness: camera.nearness(placement.move(face.cell_center)),
    areas: patches.map(
      patch => (patch.corners.map(it => camera.project(placement.move(it))), patch.color)
    ),
    seams: face.edges.map(edge => Seam {
      from: camera.project(placement.move(edge.from)),
      to: camera.project(placement.move(edge.to)),
      border: edge.border,
    }),
    light: camera.light_on(placement.rotate(face.normal)),
    scale: camera.scale,
  }
}

// The brick that's in front at this spot.
pub fn brick_at(facets: [Facet], spot: Spot) -> Int? {
  under = facets.filter(facet => spot.is_within(facet.areas[0].0))
  under.max_by(facet => facet.nearness.ordered_bits())?.brick
}

// Some bricks to tint, and to draw a bright line round.
pub data Highlight { bricks: List<Int>, color: Color }

pub fn Facet.layer(self, highlights: [Highlight] = []) -> Layer {
  tint = highlights.last_where(it => it.bricks.has(@brick))?.color
  var shapes = @areas.map(
    ((corners, color)) => Shape.polygon(
      corners,
      (if tint is some(it) { color.mixed(it, 0.4) } else { color }).lit(@light),
    )
  )
  for seam in @seams {
    (color, width) = @stroke_for(seam.border, highlights)
    shapes.push(:line(seam.from, seam.to, color, width * @scale))
  }

  Layer { nearness: @nearness, shapes }
}

// A color, and a width in cells.
fn Facet.stroke_for(self, border: Border, highlights: [Highlight]) -> (Color, F64) {
  match border {
    :air => (ink.faded(0.22), 0.02)
    :crack(_) => (ink, 0.1)
    :mortar(other, _) => {
      edge = highlights.last_where(it => it.bricks.has(@brick) != it.bricks.has(other))
      if edge is some(it) { (it.color, 0.14) } else { (mortar_color.lit(@light), 0.055) }
    }
  }
}
