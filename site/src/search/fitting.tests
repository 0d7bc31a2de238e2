import ../rules/parcel { Packed, chunk_from }

table Sample | drawing: Str {
  half       | "a"
  heavy      | "sss"
  corner     | "aa a."
  twist      | "aa ..\n.b .a"
  wall       | "aabb abba"
  slab       | "rrr\nrrr"
}

fn fits_somewhere(parcel: Parcel, chunk: Chunk) -> Bool {
  all_turns.any(
    turn => parcel.size.room()
      .cells()
      .any(
        corner => parcel.misfit(Packed { chunk, pose: pose.at_corner(chunk, turn, corner) }) is none
      )
  )
}

test "a place is found just when trying them all finds one" (size: BoxSize, samples: [Sample; 4]) {
  var parcel = Parcel(size)
  for sample in samples {
    chunk = chunk_from(sample.drawing)
    found = find_pose(parcel, chunk)
    expect (found is not none) == fits_somewhere(parcel, chunk)
    expect can_hold(size, chunk) == fits_somewhere(Parcel(size), chunk)
    if found is some(place) { expect parcel.add(Packed { chunk, pose: place }) }
  }
}

test "the first brick goes in a bottom corner" {
  chunk = chunk_from("aa")
  place = find_pose(Parcel(:crate), chunk) else panic("there's no room")
  expect place.place(chunk.bricks[0]).low == origin
}
