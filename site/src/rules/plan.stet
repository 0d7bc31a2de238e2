// A house part of the way through being packed. The player and the postmaster both work through
// these functions, so neither can lose a brick or overfill a box.
import json { Json }
import ./brick { Brick }
import ./chunk { Chunk, are_together, chunks_of, copies_in }
import ./house { House }
import ./parcel { BoxSize, Packed, Parcel }
import ./pose { Pose }

part proofs/plan

pub type Plan {
  pub readonly house: Frozen<House>,
  // The chunks that still stand on the plot, in the order of their ids.
  pub readonly loose: List<Chunk>,
  pub readonly parcels: List<Parcel>,
}
  // No brick is lost, doubled or made up.
  claim every brick: Brick {
    copies_in(@loose, brick) + @parcels.sum(parcel => parcel.copies_of(brick))
      == @house.bricks.count_of(brick)
  }
  // Nobody pays to mail an empty box.
  claim every parcel in @parcels { not parcel.items.is_empty() }

pub fn Plan.new(take house: House) -> Plan {
  claim identical(result.house, Frozen.of(house)) and result.parcels.is_empty()

  // The house starts with every joint whole.
  claim every a in house.bricks {
    every b in house.bricks {
      if a.block.touches(b.block) { are_together(result.loose, a, b) }
    }
  }

  loose = chunks_of(house.bricks)
  Plan { house: Frozen.of(house), loose, parcels: [] }
}

pub fn Plan.packed(self) -> List<Packed> { @parcels.flat_map(parcel => parcel.items) }

pub fn Plan.loose_chunk_with(self, id: Int) -> Chunk? { @loose.first_where(chunk => chunk.has(id)) }

// Breaks these bricks away from the loose chunks that they're in. Either side may fall to pieces.
pub fn Plan.break_off(edit self, ids: [Int]) {
  claim identical(@parcels, old @parcels) and identical(@house, old @house)
  claim is_cut(old @loose, ids, @loose)

  var pieces = List<Chunk>()
  for at, chunk in @loose {
    invariant every brick: Brick { copies_in(pieces, brick) == copies_in(@loose[..at], brick) }
    invariant is_cut(@loose[..at], ids, pieces)

    pieces.append(split(chunk, ids))
  }

  @loose = in_order(pieces)
}

// A cut parts two bricks that touch if just one of them is named. It parts no others, and joins
// none.
pub spec fn is_cut(before: [Chunk], ids: [Int], after: [Chunk]) -> Bool {
  every a: Brick {
    every b: Brick {
      if a.block.touches(b.block) {
        are_together(after, a, b) == (are_together(before, a, b) and ids.has(a.id) == ids.has(b.id))
      }
    }
  }
}

fn split(chunk: Chunk, ids: [Int]) -> List<Chunk> {
  claim is_cut([chunk], ids, result)
  claim every brick: Brick { copies_in(result, brick) == chunk.bricks.count_of(brick) }

  if not ids.any(id => chunk.has(id)) { return [chunk] }
  chunks_of(chunk.bricks.filter(brick => ids.has(brick.id)))
    + chunks_of(chunk.bricks.filter(brick => not ids.has(brick.id)))
}

// Takes back the cuts between the loose chunks that have any of these bricks.
pub fn Plan.rejoin(edit self, ids: [Int]) {
  claim identical(@parcels, old @parcels) and identical(@house, old @house)

  // It mends each joint between those chunks and no other, and it breaks none.
  claim every a: Brick {
    every b: Brick {
      if a.block.touches(b.block) {
        are_together(@loose, a, b)
          == (are_together(old @loose, a, b)
            or (is_chosen(old @loose, ids, a) and is_chosen(old @loose, ids, b)))
      }
    }
  }

  var others = List<Chunk>(), bricks = List<Brick>()
  for at, chunk in @loose {
    invariant every brick: Brick {
      copies_in(others, brick) + bricks.count_of(brick) == copies_in(@loose[..at], brick)
    }

    invariant every brick: Brick { bricks.has(brick) == is_chosen(@loose[..at], ids, brick) }
    invariant others == @loose[..at].filter(it => not ids.any(id => it.has(id)))

    if ids.any(id => chunk.has(id)) { bricks.extend(chunk.bricks) } else { others.push(chunk) }
  }

  @loose = in_order(others + chunks_of(bricks))
}

// Whether a brick is in a chunk that has one of these ids.
spec fn is_chosen(chunks: [Chunk], ids: [Int], brick: Brick) -> Bool {
  any chunk in chunks {
    chunk.bricks.has(brick) and any id in ids { chunk.has(id) }
  }
}

fn in_order(chunks: [Chunk]) -> List<Chunk> {
  claim every brick: Brick { copies_in(result, brick) == copies_in(chunks, brick) }
  claim is_permutation(result, chunks)
  claim every at in 1..result.size { result[at - 1].id() <= result[at].id() }

  chunks.sorted_by(chunk => chunk.id())
}

// A box that already has something in it, by its position, or a new one.
pub type Destination = parcel(Size) | new_box(BoxSize)

pub Destination is Json

pub fn Plan.parcel_at(self, destination: Destination) -> Parcel? {
  claim match destination {
    :parcel(index) if index < @parcels.size => result == @parcels[index]
    :parcel(_) => result is none
    :new_box(size) => result is some(box) and box.size == size and box.items.is_empty()
  }

  match destination {
    :parcel(index) => @parcels.get(index)
    :new_box(size) => Parcel(size)
  }
}

// Packs the loose chunk that has brick `id`. Returns false if there's none, or if it doesn't fit.
pub fn Plan.pack(edit self, id: Int, destination: Destination, pose: Pose) -> Bool {
  claim if not result { identical(self, old self) }
  claim if result { @loose.size == old @loose.size - 1 }
  claim identical(@house, old @house)

  // That chunk leaves the plot for that box, where it lies as it was asked to. Nothing else moves.
  claim if result {
    any at, chunk in old @loose {
      chunk.has(id)
        and @loose == (old @loose).without(at)
        and is_put_in(old @parcels, destination, [Packed { chunk, pose }], @parcels)
    }
  }

  // It's never refused for any other reason.
  claim if (old @loose).first_where(chunk => chunk.has(id)) is some(chunk)
      and (old self).parcel_at(destination) is some(parcel) {
    result == parcel.has_room_for(Packed { chunk, pose })
  }

  at = @loose.find_where(chunk => chunk.has(id)) else return false
  var parcel = @parcel_at(destination) else return false
  if not parcel.add(Packed { chunk: @loose[at], pose }) { return false }
  _ = @loose.remove(at)
  put_at(edit @parcels, destination, parcel)
  true
}

// Breaks the bricks in `off` from a loose chunk, and packs the rest just where the item has them.
// The rest may fall into several chunks. Returns false if there's no rest, or if it doesn't fit.
pub fn Plan.trim(edit self, item: Packed, off: [Int], destination: Destination) -> Bool {
  claim if not result { identical(self, old self) }
  claim identical(@house, old @house)
  claim if result {
    is_trimmed(old self, item, off, destination, self) and @parcels != old @parcels
  }

  at = @loose.find(item.chunk) else return false
  var parcel = @parcel_at(destination) else return false
  rest = chunks_of(item.chunk.bricks.filter(brick => not off.has(brick.id)))
  if rest.is_empty() { return false }
  spec box = parcel
  for done, chunk in rest {
    invariant parcel.size == box.size
    invariant parcel.items == box.items + posed(rest[..done], item.pose)

    if not parcel.add(Packed { chunk, pose: item.pose }) { return false }
  }

  _ = @loose.remove(at)
  @loose = in_order(@loose + chunks_of(item.chunk.bricks.filter(brick => off.has(brick.id))))
  put_at(edit @parcels, destination, parcel)
  true
}

// Whether the item's chunk has left the plot in two lots. The bricks in `off` are back on it, and
// the rest are in that box, in the item's pose. Nothing else has moved.
pub spec fn is_trimmed(
  before: Plan,
  item: Packed,
  off: [Int],
  destination: Destination,
  after: Plan,
) -> Bool {
  trimmings = chunks_of(item.chunk.bricks.filter(brick => off.has(brick.id)))
  rest = chunks_of(item.chunk.bricks.filter(brick => not off.has(brick.id)))
  is_put_in(before.parcels, destination, posed(rest, item.pose), after.parcels)
    and any at, chunk in before.loose {
      chunk == item.chunk and is_permutation(after.loose, before.loose.without(at) + trimmings)
    }
}

pub spec fn posed(chunks: [Chunk], pose: Pose) -> [Packed] {
  chunks.map(chunk => Packed { chunk, pose })
}

fn put_at(edit parcels: List<Parcel>, destination: Destination, take parcel: Parcel) {
  match destination {
    :parcel(index) => parcels[index] = parcel
    :new_box(_) => parcels.push(parcel)
  }
}

// Whether the only change to the boxes is that these items have gone into that one.
pub spec fn is_put_in(
  before: [Parcel],
  destination: Destination,
  items: [Packed],
  after: [Parcel],
) -> Bool {
  match destination {
    :parcel(index) =>
      index < before.size and is_repacked(before, index, before[index].items + items, after)
    :new_box(size) => after.size == before.size + 1
      and after[..before.size] == before
      and after[before.size].size == size
      and after[before.size].items == items
  }
}

// Whether the only change to the boxes is that the one at `index` now has these items.
spec fn is_repacked(before: [Parcel], index: Int, items: [Packed], after: [Parcel]) -> Bool {
  after.size == before.size and every at, parcel in after {
    if at == index {
      parcel.size == before[at].size and parcel.items == items
    } else {
      parcel == before[at]
    }
  }
}

// Puts the chunk that has brick `id` back on the plot. If it was alone in its box, the box goes.
pub fn Plan.unpack(edit self, id: Int) {
  claim identical(@house, old @house)
  spec is_packed = any parcel in old @parcels {
    any item in parcel.items { item.chunk.has(id) }
  }

  claim if not is_packed { identical(self, old self) }

  // That chunk comes out whole, and nothing else moves.
  claim if is_packed {
    any index, parcel in old @parcels {
      any at, item in parcel.items {
        item.chunk.has(id)
          and is_permutation(@loose, old @loose + [item.chunk])
          and if parcel.items.size == 1 {
            @parcels == (old @parcels).without(index)
          } else {
            is_repacked(old @parcels, index, parcel.items.without(at), @parcels)
          }
      }
    }
  }

  for index in 0..@parcels.size {
    at = @parcels[index].items.find_where(item => item.chunk.has(id)) else continue
    item = @parcels[index].remove(at)
    if @parcels[index].items.is_empty() { _ = @parcels.remove(index) }
    @loose = in_order(@loose + [item.chunk])
    return
  }
}

pub fn Plan.unpack_parcel(edit self, index: Size) {
  require index < @parcels.size
  claim identical(@house, old @house) and @parcels == (old @parcels).without(index)
  claim is_permutation(@loose, old @loose + (old @parcels)[index].items.map(item => item.chunk))

  parcel = @parcels.remove(index)
  @loose = in_order(@loose + parcel.items.map(item => item.chunk))
}
