import ../play/hand { Hand }
import ../rules/catalog { Job }
import ../rules/chunk { chunks_of }
import ../rules/parcel { Parcel }
import ../rules/turn { all_turns }

test "each box is in the picture from every side" (size: BoxSize, dx: i16, dy: i16) {
  var orbit = first_orbit
  orbit.drag(F64(dx), F64(dy))
  camera = camera_for(size, none, orbit)
  for cell in size.room().cells() {
    seen = camera.project(Vector.of(cell) + Vector { x: 0.5, y: 0.5, z: 0.5 })
    expect max(seen.x.abs(), seen.y.abs()) < picture_size / 2.0
  }
}

test "an empty box has a floor, and two far walls with flaps, and nothing else that hides its inside" {
  shapes = picture(:crate, camera_for(:crate, none, first_orbit), [], [])
  expect shapes.count(shape => shape is :polygon(_, color) and color.alpha == 1.0) == 5
}

test "a whole house and its box stay in the picture, however far it's slid and lowered" {
  (house, box) = (chunks_of(each(Job.all).house().bricks)[0], Parcel(each(BoxSize.all)))
  for turn in all_turns {
    for ends in 0..8 {
      var hand = Hand { chunk: house, turn }
      hand.slide_to(-9 * (ends % 2), -9 * (ends / 2 % 2), box)
      hand.raise(-9 * (ends / 4), box)
      camera = camera_for(box.size, house, first_orbit, depth: F64(hand.depth()))
      for block in hand.item().blocks() + [box.size.room()] {
        seen = camera.project(center_of(block))
        expect max(seen.x.abs(), seen.y.abs()) < picture_size / 2.0
      }
    }
  }
}
