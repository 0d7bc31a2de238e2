import ../rules/parcel { BoxSize, chunk_from }

// A packet whose floor is taken at the front left by a brick that's two cells long.
fn started_packet() -> Parcel {
  var packet = Parcel(:packet)
  expect packet.add(Hand { chunk: chunk_from("aa") }.item())
  packet
}

test "a chunk that's slid over another rests on it, and stays between the walls" {
  var hand = Hand { chunk: chunk_from("aa") }
  hand.slide_to(9, -9, started_packet())
  expect hand.corner == point(1, 0, 1)
  hand.slide_to(1, 1, started_packet())
  expect hand.corner == point(1, 1, 0)
}

test "a chunk that's turned finds the floor" {
  var hand = Hand { chunk: chunk_from("aa") }
  hand.turn_about(:z, started_packet())
  expect hand.size() == point(1, 2, 1) and hand.corner == point(2, 0, 0)
}

test "the bricks that don't fit are named" {
  var hand = Hand { chunk: chunk_from("abcd") }
  expect hand.tinted(started_packet()).sorted() == [0, 1, 3]
  expect not hand.find_fit(started_packet())
  hand.raise(1, started_packet())
  expect hand.tinted(started_packet()) == [3]
}

test "a brick that both sticks out and runs into another chunk is named once" {
  expect Hand { chunk: chunk_from("aaaa") }.tinted(started_packet()) == [0]
}

test "the buttons can reach all 24 turns" {
  var hands: List<Hand> = [Hand { chunk: chunk_from("a") }], done = 0
  while hands.get(done) is some(from) {
    start = copy from
    for axis in Axis.all {
      var hand = start
      hand.turn_about(axis, Parcel(:packet))
      if not hands.any(known => known.turn == hand.turn) { hands.push(hand) }
    }

    done += 1
  }

  expect hands.size == 24
}

test "no brick is tinted just when the box takes the chunk" (size: BoxSize, turns: List<Axis>) {
  var hand = Hand { chunk: chunk_from("rrq rpp") }
  for axis in turns { hand.turn_about(axis, Parcel(size)) }
  expect hand.tinted(Parcel(size)).is_empty() == (Parcel(size).misfit(hand.item()) is none)
}

// This is 5×4×4, and a packet is 3×2×2.
fn large_chunk() -> Chunk {
  chunk_from(
    "a.... ..... ..... .....\nb.... ..... ..... .....\na.... ..... ..... .....\nbcccc a.... b.... a...."
  )
}

test "a chunk that's too large starts in the middle, on the floor, and a turn puts it back there" {
  var hand = Hand { chunk: large_chunk() }
  hand.settle(Parcel(:packet))
  expect hand.corner == point(-1, -1, 0)
  hand.raise(-1, Parcel(:packet))
  hand.slide_to(-2, 0, Parcel(:packet))
  hand.turn_about(:z, Parcel(:packet))
  expect hand.size() == point(4, 5, 4) and hand.corner == point(0, -1, 0)
}

test "a chunk that's too large moves until one end or the other is flush" {
  (packet, far) = (started_packet(), each(2, 9))
  var hand = Hand { chunk: large_chunk() }
  hand.raise(-far, packet)
  hand.slide_to(-far, -far, packet)
  expect space.bounds(hand.item().blocks()).high == packet.size.inside
  hand.raise(far, packet)
  hand.slide_to(far, far, packet)
  expect space.bounds(hand.item().blocks()).low == origin
}

test "a chunk that's too tall keeps its height as it slides, and one that's only too long drops" {
  var tall = Hand { chunk: large_chunk() }, long = Hand { chunk: chunk_from("abcd") }
  tall.raise(-1, started_packet())
  tall.slide_to(-2, -1, started_packet())
  expect tall.corner == point(-2, -1, -1)
  long.slide_to(-1, 0, started_packet())
  expect long.corner == point(-1, 0, 1)
  long.slide_to(-1, 1, started_packet())
  expect long.corner == point(-1, 1, 0)
}
