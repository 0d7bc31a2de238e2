import json { Json }
import ./brick { Brick }
import ./chunk { Chunk }
import ./pose { Pose }
import ./space { Block, Point, origin, point }

pub table BoxSize | label: Str | inside: Point  | most_kilos: Int | postage: Int {
  packet          | "Packet"   | point(3, 2, 2) | 14              | 9
  flat            | "Flat"     | point(5, 4, 1) | 30              | 14
  long            | "Long"     | point(7, 2, 2) | 32              | 17
  crate           | "Crate"    | point(5, 4, 3) | 56              | 40
}

pub BoxSize is Json

pub fn BoxSize.room(self) -> Block { Block { low: origin, high: @inside } }

pub data Packed { chunk: Chunk, pose: Pose }

pub fn Packed.blocks(self) -> List<Block> { @chunk.bricks.map(brick => @pose.place(brick)) }

// Whether one of the chunk's bricks lies in this cell of the box.
pub spec fn Packed.fills(self, cell: Point) -> Bool {
  any brick in @chunk.bricks { @pose.place(brick).has(cell) }
}

spec fn BoxSize.has(self, cell: Point) -> Bool {
  0 <= cell.x < @inside.x and 0 <= cell.y < @inside.y and 0 <= cell.z < @inside.z
}

fn Packed.is_inside(self, size: BoxSize) -> Bool {
  claim never panics
  claim result == every cell: Point {
    if @fills(cell) { size.has(cell) }
  }

  @chunk.bricks.all(brick => size.room().contains(@pose.place(brick)))
}

fn Packed.is_clear_of(self, other: Packed) -> Bool {
  claim never panics
  claim result == not any cell: Point { @fills(cell) and other.fills(cell) }

  @chunk.bricks.all(
    a => other.chunk.bricks.all(b => not @pose.place(a).overlaps(other.pose.place(b)))
  )
}

// A box and what's in it. Straw fills the gaps, so a chunk needs nothing to stand on.
pub type Parcel { pub readonly size: BoxSize, pub readonly items: List<Packed> }
  // Nothing sticks out, no two chunks overlap, and the box isn't over its weight limit.
  claim every item in @items { item.is_inside(@size) }
  claim every later in 0..@items.size {
    every earlier in 0..later { @items[earlier].is_clear_of(@items[later]) }
  }
  claim @items.sum(item => exact_kilos(item.chunk)) <= @size.most_kilos

spec fn exact_kilos(chunk: Chunk) -> Int { chunk.bricks.sum(brick => brick.kilos()) }

pub fn Parcel.new(size: BoxSize) -> Parcel {
  claim result.size == size and result.items.is_empty()

  Parcel { size, items: [] }
}

pub spec fn Parcel.copies_of(self, brick: Brick) -> Int {
  @items.sum(item => item.chunk.bricks.count_of(brick))
}

pub fn Parcel.kilos(self) -> Int {
  claim result == @items.sum(item => exact_kilos(item.chunk))

  @items.sum(item => item.chunk.kilos())
}

pub type Misfit = too_heavy | sticks_out | collides

// Why an item can't go in, or none if it can.
pub fn Parcel.misfit(self, item: Packed) -> Misfit? {
  claim (result is none) == @has_room_for(item)

  // The reason that the player is given is a true one.
  claim match result {
    some(:too_heavy) =>
      @items.sum(it => exact_kilos(it.chunk)) + exact_kilos(item.chunk) > @size.most_kilos
    some(:sticks_out) => not item.is_inside(@size)
    some(:collides) => any other in @items { not other.is_clear_of(item) }
    none => true
  }

  if @kilos() + item.chunk.kilos() > @size.most_kilos { return :too_heavy }
  if not item.is_inside(@size) { return :sticks_out }
  if not @items.all(other => other.is_clear_of(item)) { return :collides }
  none
}

pub spec fn Parcel.has_room_for(self, item: Packed) -> Bool {
  item.is_inside(@size)
    and (every other in @items { other.is_clear_of(item) })
    and @items.sum(other => exact_kilos(other.chunk)) + exact_kilos(item.chunk) <= @size.most_kilos
}

// Where each brick in the box lies.
pub fn Parcel.taken(self) -> List<Block> {
  claim every cell: Point {
    (any block in result { block.has(cell) }) == any item in @items { item.fills(cell) }
  }

  @items.flat_map(item => item.blocks())
}

// Whether each cell of a block is inside the box, and has no chunk in it.
pub spec fn Parcel.is_free(self, block: Block) -> Bool {
  every cell: Point {
    if block.has(cell) {
      @size.has(cell) and not any item in @items { item.fills(cell) }
    }
  }
}

pub fn Parcel.add(edit self, item: Packed) -> Bool {
  claim result == (old self).has_room_for(item)
  claim @size == old @size
  claim if result { @items == old @items + [item] } else { identical(self, old self) }

  if @misfit(item) is not none { return false }
  @items.push(item)
  true
}

pub fn Parcel.remove(edit self, index: Size) -> Packed {
  require index < @items.size
  claim result == (old @items)[index] and @items == (old @items).without(index)
  claim @size == old @size

  @items.remove(index)
}
