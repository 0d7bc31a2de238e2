part of trim

// A joint is whole after a trim just if it was whole before, and isn't between a brick that came
// off and one that didn't.
proof fn breaks_what_it_crosses(
  plan: Plan,
  item: Packed,
  off: [Int],
  destination: Destination,
  after: Plan,
  joint: Joint,
) {
  require identical(after.house, plan.house) and is_trimmed(plan, item, off, destination, after)
  require every id in off { item.chunk.has(id) }
  require plan.house.joints.has(joint)
  claim is_whole(after, joint) == (is_whole(plan, joint) and not saw.is_crossed(plan, off, joint))

  prove plan.house.joints.count_of(joint) > 0

  spec a = plan.house.bricks[joint.first]
  spec b = plan.house.bricks[joint.second]
  id_names_one_brick(plan, joint.first)
  id_names_one_brick(plan, joint.second)
  id_names_one_brick(after, joint.first)
  id_names_one_brick(after, joint.second)
  parts_what_it_crosses(plan, item, off, destination, after, a, b)
  prove is_whole(plan, joint)
    == (are_together(plan.loose, a, b) or are_packed_together(plan.parcels, a, b))
  prove is_whole(after, joint)
    == (are_together(after.loose, a, b) or are_packed_together(after.parcels, a, b))
}

spec fn are_packed_together(parcels: [Parcel], a: Brick, b: Brick) -> Bool {
  any parcel in parcels {
    any item in parcel.items { item.chunk.bricks.has(a) and item.chunk.bricks.has(b) }
  }
}

// The same, said of two bricks that touch, and not of their joint.
proof fn parts_what_it_crosses(
  plan: Plan,
  item: Packed,
  off: [Int],
  destination: Destination,
  after: Plan,
  a: Brick,
  b: Brick,
) {
  require is_trimmed(plan, item, off, destination, after) and a.block.touches(b.block)
  require plan.house.bricks.count_of(a) == 1 and plan.house.bricks.count_of(b) == 1
  require if off.has(a.id) { item.chunk.bricks.has(a) }
  require if off.has(b.id) { item.chunk.bricks.has(b) }
  claim (are_together(after.loose, a, b) or are_packed_together(after.parcels, a, b))
    == ((are_together(plan.loose, a, b) and off.has(a.id) == off.has(b.id))
      or are_packed_together(plan.parcels, a, b))

  spec trimmings = chunks_of(item.chunk.bricks.filter(brick => off.has(brick.id)))
  spec rest = chunks_of(item.chunk.bricks.filter(brick => not off.has(brick.id)))
  spec is_held = item.chunk.bricks.has(a) and item.chunk.bricks.has(b)
  prove are_together(trimmings, a, b) == (is_held and off.has(a.id) and off.has(b.id))
  prove are_together(rest, a, b) == (is_held and not off.has(a.id) and not off.has(b.id))
  boxes_gain(plan.parcels, destination, rest, item.pose, after.parcels, a, b)
  prove every parcel in plan.parcels { parcel.copies_of(a) >= 0 and parcel.copies_of(b) >= 0 }
  plot_changes(plan.loose, item.chunk, trimmings, after.loose, a, b)
}

proof fn boxes_gain(
  before: [Parcel],
  destination: Destination,
  rest: [Chunk],
  pose: Pose,
  after: [Parcel],
  a: Brick,
  b: Brick,
) {
  require is_put_in(before, destination, posed(rest, pose), after)
  claim are_packed_together(after, a, b)
    == (are_packed_together(before, a, b) or are_together(rest, a, b))

  prove are_together(rest, a, b)
    == any item in posed(rest, pose) { item.chunk.bricks.has(a) and item.chunk.bricks.has(b) }
}

// No other chunk on the plot has a brick of the one that's held, so no other is affected.
proof fn plot_changes(
  before: [Chunk],
  held: Chunk,
  trimmings: [Chunk],
  after: [Chunk],
  a: Brick,
  b: Brick,
) {
  require any at, chunk in before {
    chunk == held and is_permutation(after, before.without(at) + trimmings)
  }

  require copies_in(before, a) <= 1 and copies_in(before, b) <= 1

  spec is_held = held.bricks.has(a) or held.bricks.has(b)
  claim are_together(after, a, b)
    == ((are_together(before, a, b) and not is_held) or are_together(trimmings, a, b))
  claim if is_held {
    are_together(before, a, b) == (held.bricks.has(a) and held.bricks.has(b))
  }

  prove every at, chunk in before {
    if chunk == held and is_held { not are_together(before.without(at), a, b) }
  } by {
    prove copies_in(before.without(at), a) + chunk.bricks.count_of(a) <= 1
    prove copies_in(before.without(at), b) + chunk.bricks.count_of(b) <= 1
  }
}
