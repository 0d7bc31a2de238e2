// The new plot, where the parcels land by parachute and the house goes up again.
import math { pi }
import ../play/delivery { Delivery, Progress, landed }
import ../rules/house { House }
import ../rules/parcel { BoxSize }
import ./airmail
import ./camera { Camera, Orbit }
import ./carton
import ./facet { Facet, facets_of, layers_of }
import ./garden { Lawn }
import ./mesh { Face, mesh_of }
import ./placement { Placement, eased, unmoved }
import ./shape { Layer, Shape, back_to_front, picture_size }
import ./vector { Vector, center_of, up }

pub const picture_width = 700.0
pub const first_orbit = Orbit { yaw: 0.42, pitch: 0.42 }

// More shares of a parcel's turn, which follow `landed`.
const opened = 0.44
const emptied = 0.93

// The parcels land on the left of the house, with their middles this far from it.
const pad_distance = 5.0

data Piece { mesh: List<Face>, pivot: Vector, in_box: Placement }

data Arrival { size: BoxSize, pieces: List<Piece> }

// All that stays the same from one frame of a delivery to the next.
pub type Scene { delivery: Delivery, arrivals: List<Arrival> }

pub fn Scene.new(delivery: Delivery) -> Scene {
  arrivals = delivery.parcels.map(parcel => Arrival {
    size: parcel.size,
    pieces: parcel.items.sorted_by(item => item.chunk.id()).map(item => Piece {
      mesh: mesh_of(delivery.shipment.plan.house, item.chunk),
      pivot: center_of(item.chunk.bounds()),
      in_box: Placement.of(item.pose),
    }),
  })

  Scene { delivery, arrivals }
}

fn lawn_for(house: House) -> Lawn {
  size = Vector.of(house.bounds().size())
  (left, right) = (-pad_distance - 4.2, size.x + 2.4)
  Lawn {
    center: Vector { x: (left + right) / 2.0, y: size.y / 2.0 },
    reach_x: (right - left) / 2.0,
    reach_y: size.y / 2.0 + 3.4,
  }
}

pub fn camera_for(house: House, orbit: Orbit) -> Camera {
  lawn = lawn_for(house)
  height = F64(house.bounds().size().z)
  scale = min(picture_width / (2.0 * lawn.reach_x), picture_size / (height + 6.5))
  Camera(orbit, lawn.center + up * (0.3 * height + 1.2), scale)
}

// One frame, sorted into what's on the plot and what's by the box. Those two are painted one after
// the other, since sorting by nearness goes wrong for something as large as a box.
type Frame { plot: List<Facet> = [], missing: List<Facet> = [], box: List<Shape> = [] }

pub fn Scene.picture(self, orbit: Orbit, seconds: F64) -> List<Shape> {
  house = @delivery.shipment.plan.house
  (camera, lawn) = (camera_for(house, orbit), lawn_for(house))
  progress = @delivery.progress(seconds)
  frame = @frame(camera, progress)
  standing = layers_of(frame.plot.map(facet => facet.mended_below(progress.mended_below)))
  plot = back_to_front(standing + frame.missing.map(facet => facet.ghost()))
  things = if camera.outward.x >= 0.0 { frame.box + plot } else { plot + frame.box }

  seconds_done = seconds - @delivery.seconds()
  onlookers =
    lawn.bushes(camera, [0.03, 0.26, 0.3, 0.34, 0.66, 0.97]) + [@owner(camera, seconds_done)]
  middle = camera.nearness(lawn.center)
  lawn.ground(camera, house.bounds())
    + @pile(camera, progress.unpacked)
    + back_to_front(onlookers.filter(layer => layer.nearness < middle))
    + things
    + back_to_front(onlookers.filter(layer => layer.nearness >= middle))
    + chimneys(house).flat_map(top => airmail.smoke(camera, top, seconds_done))
}

fn chimneys(house: House) -> List<Vector> {
  top = house.bounds().high.z
  pots = house.bricks.filter(brick => brick.material == :clay and brick.block.high.z == top)
  pots.map(brick => Vector { ..center_of(brick.block), z: F64(top) })
}

fn Scene.pad(self) -> Vector {
  Vector { x: -pad_distance, y: center_of(@delivery.shipment.plan.house.bounds()).y }
}

// The empty boxes are flattened where they landed, each a little askew of the last.
fn Scene.pile(self, camera: Camera, count: Int) -> List<Shape> {
  var shapes = List<Shape>()
  for index, arrival in @arrivals[..count] {
    askew = Vector { x: (F64(index) * 2.4).sin(), y: (F64(index) * 1.7).sin() } * 0.35
    shapes.append(carton.standing_at(arrival.size, @pad() + askew).flattened(camera))
  }

  shapes
}

// The owner waits on the lawn, and jumps for joy when the house is done.
fn Scene.owner(self, camera: Camera, seconds_done: F64) -> Layer {
  jump = if 0.0 < seconds_done < 3.0 { (seconds_done * 2.0 * pi).sin().abs() * 0.5 } else { 0.0 }
  garden.person(camera, Vector { x: -1.2, y: -1.6, z: jump }, is_cheering: seconds_done >= 0.0)
}

fn Scene.frame(self, camera: Camera, progress: Progress) -> Frame {
  var frame = Frame {}
  for index, arrival in @arrivals {
    if index == progress.unpacked {
      frame.add_arrival(camera, arrival, @pad(), progress.share)
    } else {
      edit facets = if index < progress.unpacked { frame.plot } else { frame.missing }
      facets.append(arrival.pieces.flat_map(piece => facets_of(piece.mesh, camera)))
    }
  }

  frame
}

fn Frame.add_arrival(edit self, camera: Camera, arrival: Arrival, pad: Vector, share: F64) {
  falling = 1.0 - min(share / landed, 1.0)
  drift = Vector { x: 1.2 * falling * (falling * 7.0).sin(), z: 16.0 * falling * falling }
  inside = Vector.of(arrival.size.inside)
  box = carton.standing_at(arrival.size, pad + drift)

  var in_box = List<Facet>()
  for index, piece in arrival.pieces {
    flown = flight_share(index, arrival.pieces.size, share)
    facets = facets_of(piece.mesh, camera, placement: piece.placement(box.corner, flown))
    if flown < 0.25 { in_box.append(facets) } else { @plot.append(facets) }
    if flown < 1.0 { @missing.append(facets_of(piece.mesh, camera)) }
  }

  // Once it has landed, the parachute drifts off and the wrapping fades, as at last does the box.
  opacity = 1.0 - eased(share, emptied, 1.0)
  wrapping = 1.0 - eased(share, landed + 0.03, opened)
  hook = pad + drift + up * (inside.z + 3.0 * (1.0 - wrapping))
  if share > landed {
    @box = shape.faded(box.far_side(camera), opacity * (1.0 - wrapping))
      + back_to_front(layers_of(in_box))
      + shape.faded(box.near_side(camera), opacity)
  }

  sealed = box.sealed(camera) + airmail.parachute(camera, hook, 1.0 + 0.3 * inside.x)
  @box.append(shape.faded(sealed, wrapping))
}

// The chunks leave their box one after another, but each sets off before the last has landed.
fn flight_share(index: Int, count: Int, share: F64) -> F64 {
  stagger = (emptied - opened) / F64(count + 2)
  ((share - opened - stagger * F64(index)) / (3.0 * stagger)).clamp(0.0, 1.0)
}

fn Piece.placement(self, corner: Vector, flown: F64) -> Placement {
  if flown >= 1.0 { return unmoved }
  level = @in_box.shifted(corner).toward(unmoved, @pivot, eased(flown, 0.15, 0.85))
  level.shifted(up * (3.4 * (pi * flown).sin()))
}
