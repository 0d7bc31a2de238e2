// The faces that a camera can see, flattened into its picture.
import ./camera { Camera }
import ./finish { Patch }
import ./mesh { Border, Face }
import ./outline { clockwise, uncovered }
import ./placement { Placement, unmoved }
import ./shape { Color, Layer, Shape, back_to_front, ink, rgb }
import ./vector { Spot }

pub data Seam { from: Spot, to: Spot, border: Border }

pub data Facet {
  brick: Int,
  nearness: F64,
  // The face itself comes first, and then the details on it.
  areas: List<(List<Spot>, Color)>,
  seams: List<Seam>,
  light: F64,
  scale: F64,
}

const mortar_color = rgb(0xf3e8d2)
const fresh_mortar_color = rgb(0xffd968)
const ghost_color = rgb(0xf4f8ff).faded(0.2)

pub fn facets_of(mesh: [Face], camera: Camera, placement: Placement = unmoved) -> List<Facet> {
  seen = mesh.filter(face => camera.faces(placement.rotate(face.normal)))
  seen.map(face => flatten(face, camera, placement))
}

fn flatten(face: Face, camera: Camera, placement: Placement) -> Facet {
  patches = [Patch { corners: face.corners, color: face.color }] + face.patches
  Facet {
    brick: face.brick,
    nearness: camera.nearness(placement.move(face.cell_center)),
    areas: patches.map(
      patch => (patch.corners.map(it => camera.project(placement.move(it))), patch.color)
    ),
    seams: face.edges.map(edge => Seam {
      from: camera.project(placement.move(edge.from)),
      to: camera.project(placement.move(edge.to)),
      border: edge.border,
    }),
    light: camera.light_on(placement.rotate(face.normal)),
    scale: camera.scale,
  }
}

// The brick that's in front at this spot.
pub fn brick_at(facets: [Facet], spot: Spot) -> Int? {
  under = facets.filter(facet => spot.is_within(facet.areas[0].0))
  under.max_by(facet => facet.nearness.ordered_bits())?.brick
}

// A glow that shows `wanted` through the scene, if none of it is in plain sight.
pub fn seen_through(scene: [Facet], wanted: [Facet], color: Color) -> List<Shape> {
  if wanted.any(facet => brick_at(scene, facet.middle()) == facet.brick) { return [] }
  wanted.map(facet => Shape.polygon(facet.areas[0].0, color.lit(facet.light).faded(0.55)))
}

// The highlighted bricks, to be painted over a scene wherever the rest of these facets leave them
// in sight.
pub fn brought_forward(facets: [Facet], highlight: Highlight) -> Shape {
  wanted = facets.filter(facet => highlight.bricks.has(facet.brick))
  others = facets.filter(facet => not highlight.bricks.has(facet.brick))
  in_sight = wanted.flat_map(facet => facet.parts_in_sight(others))
  :clipped(in_sight, back_to_front(layers_of(wanted, highlights: [highlight])))
}

fn Facet.parts_in_sight(self, others: [Facet]) -> List<List<Spot>> {
  var parts: List<List<Spot>> = [clockwise(@areas[0].0)]
  for other in others {
    if other.nearness <= @nearness { continue }
    cover = clockwise(other.areas[0].0)
    parts = parts.flat_map(part => uncovered(part, cover))
  }

  parts
}

fn Facet.middle(self) -> Spot {
  corners = @areas[0].0
  var total = Spot {}
  for corner in corners { total += corner }
  total / F64(corners.size)
}

// Some bricks to tint, and to draw a bright line round.
pub data Highlight { bricks: List<Int>, color: Color }

// A cell's lines go on top of all its faces, so that one face doesn't paint over another's edge.
pub fn layers_of(facets: [Facet], highlights: [Highlight] = []) -> List<Layer> {
  var layers = List<Layer>()
  for facet in facets {
    lines = facet.seams.map(seam => facet.line_for(seam, highlights))
    layers.push(Layer { nearness: facet.nearness, shapes: facet.fills(highlights) })
    layers.push(Layer { nearness: facet.nearness + 0.001, shapes: lines })
  }

  layers
}

fn Facet.fills(self, highlights: [Highlight]) -> List<Shape> {
  tint = highlights.last_where(it => it.bricks.has(@brick))?.color
  @areas.map(
    ((corners, color)) => Shape.polygon(corners, color.mixed(tint else color, 0.45).lit(@light))
  )
}

fn Facet.line_for(self, seam: Seam, highlights: [Highlight]) -> Shape {
  (color, width) = match seam.border {
    :air => (ink.faded(0.2), 0.02)
    :crack(_) => (ink, 0.075)
    :mended => (fresh_mortar_color, 0.09)
    :mortar(other, _) => {
      edge = highlights.last_where(it => it.bricks.has(@brick) != it.bricks.has(other))?.color
      if edge is some(bright) { (bright, 0.13) } else { (mortar_color.lit(@light), 0.05) }
    }
  }

  :line(seam.from, seam.to, color, width * @scale)
}

// The same facet, once the joints between all the bricks below this id have been mended.
pub fn Facet.mended_below(take self, id: Int) -> Facet {
  for edit seam in @seams {
    if seam.border is :crack(other) and max(@brick, other) < id { seam.border = :mended }
  }

  self
}

// A faint trace of a face whose brick is somewhere else.
pub fn Facet.ghost(self) -> Layer {
  Layer { nearness: @nearness, shapes: [:polygon(@areas[0].0, ghost_color.lit(@light * @light))] }
}
