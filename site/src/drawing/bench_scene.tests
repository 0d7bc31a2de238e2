import random
import ../play/hand { Hand }
import ../rules/catalog { Job }
import ../rules/chunk { chunks_of }
import ../rules/parcel { Packed, Parcel }
import ../rules/turn { all_turns }
import ../search/rivals { rival_for }
import ./facet { brick_at, facets_of }
import ./mesh { mesh_of }
import ./placement { Placement }
import ./shape { Color }
import ./vector { Spot }

test "each box is in the picture from every side" (size: BoxSize, dx: i16, dy: i16) {
  var orbit = first_orbit
  orbit.drag(F64(dx), F64(dy))
  camera = camera_for(size, none, orbit)
  for cell in size.room().cells() {
    seen = camera.project(Vector.of(cell) + Vector { x: 0.5, y: 0.5, z: 0.5 })
    expect max(seen.x.abs(), seen.y.abs()) < picture_size / 2.0
  }
}

test "an empty box has a floor, and two far walls with flaps, and nothing else that hides its inside" {
  shapes = picture(:crate, camera_for(:crate, none, first_orbit), [], [], [])
  expect shapes.count(shape => shape is :polygon(_, color) and color.alpha == 1.0) == 5
}

test "a whole house and its box stay in the picture, however far it's slid and lowered" {
  (house, box) = (chunks_of(each(Job.all).house().bricks)[0], Parcel(each(BoxSize.all)))
  for turn in all_turns {
    for ends in 0..8 {
      var hand = Hand { chunk: house, turn }
      hand.slide_to(-9 * (ends % 2), -9 * (ends / 2 % 2), box)
      hand.raise(-9 * (ends / 4), box)
      camera = camera_for(box.size, house, first_orbit, depth: F64(hand.depth()))
      for block in hand.item().blocks() + [box.size.room()] {
        seen = camera.project(center_of(block))
        expect max(seen.x.abs(), seen.y.abs()) < picture_size / 2.0
      }
    }
  }
}

// The solid color that's painted last at this spot.
fn color_at(shapes: [Shape], spot: Spot) -> Color? {
  for shape in reverse shapes {
    if shape is :polygon(corners, color) and color.alpha == 1.0 and spot.is_within(corners) {
      return color
    }

    if shape is :clipped(outlines, inner) and outlines.any(it => spot.is_within(it)) {
      return color_at(inner, spot)
    }
  }

  none
}

fn seen(job: Job, items: [Packed], camera: Camera) -> List<Facet> {
  house = job.house()
  items.flat_map(
    it => facets_of(mesh_of(house, it.chunk), camera, placement: Placement.of(it.pose))
  )
}

test "wherever the tint would show in an empty box, it shows in a packed one, and all else is by depth" {
  job = each(Job.all)
  boxes = rival_for(job).plan.parcels
  var rng = random.new(Int(job)), tinted_spots = 0
  for turn in all_turns {
    at = rng.below(boxes.size)
    (box, other) = (boxes[at], boxes[(at + 1) % boxes.size])
    var hand = Hand { chunk: other.items[rng.below(other.items.size)].chunk, turn }
    hand.slide_to(rng.below(7) - 2, rng.below(6) - 2, box)
    hand.raise(rng.below(6) - 4, box)
    orbit = Orbit { yaw: 6.3 * rng.float(), pitch: 0.12 + 1.28 * rng.float() }
    camera = camera_for(box.size, hand.chunk, orbit)
    (packed, held) = (seen(job, box.items, camera), seen(job, [hand.item()], camera))
    tinted = hand.tinted(box)
    (alone, among) =
      (picture(box.size, camera, [], held, tinted), picture(box.size, camera, packed, held, tinted))

    untinted = picture(box.size, camera, packed, held, [])
    for _ in 0..200 {
      spot = Spot { x: 300.0 * (rng.float() - 0.5), y: 300.0 * (rng.float() - 0.5) }
      if brick_at(held, spot) is some(id) and tinted.has(id) {
        tinted_spots += 1
        expect color_at(among, spot) == color_at(alone, spot)
      } else {
        expect color_at(among, spot) == color_at(untinted, spot)
      }
    }
  }

  expect tinted_spots > 200
}
