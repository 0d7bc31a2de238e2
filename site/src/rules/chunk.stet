import ./brick { Brick }
import ./house { Joint }
import ./space { Block }

// Some bricks that are still mortared together.
pub type Chunk { pub readonly bricks: List<Brick> }
  claim not @bricks.is_empty()
  claim is_joined(@bricks)

// Each brick after the first lies face to face with an earlier one.
spec fn is_joined(bricks: [Brick]) -> Bool {
  every later in 1..bricks.size {
    any earlier in 0..later { bricks[earlier].block.touches(bricks[later].block) }
  }
}

// A chunk can't fall apart in the post. However its bricks are divided in two, some brick on one
// side lies face to face with a brick on the other. That's because the first brick on the far side
// touches an earlier one, and those are all on the near side.
pub proof fn holds_together(chunk: Chunk, side: Set<Brick>) {
  require any brick in chunk.bricks { side.has(brick) }
  require any brick in chunk.bricks { not side.has(brick) }
  claim any a in chunk.bricks {
    any b in chunk.bricks { side.has(a) != side.has(b) and a.block.touches(b.block) }
  }
}

// How many times a brick appears in these chunks.
pub spec fn copies_in(chunks: [Chunk], brick: Brick) -> Int {
  chunks.sum(chunk => chunk.bricks.count_of(brick))
}

// Whether one of these chunks has both bricks.
pub spec fn are_together(chunks: [Chunk], a: Brick, b: Brick) -> Bool {
  any chunk in chunks { chunk.bricks.has(a) and chunk.bricks.has(b) }
}

// Sorts bricks into the chunks that they hold together in.
pub fn chunks_of(bricks: [Brick]) -> List<Chunk> {
  claim every brick: Brick { copies_in(result, brick) == bricks.count_of(brick) }

  // No joint is broken for nothing.
  claim every a: Brick {
    every b: Brick {
      if a.block.touches(b.block) {
        are_together(result, a, b) == (bricks.has(a) and bricks.has(b))
      }
    }
  }

  var chunks = List<Chunk>(), rest = bricks.sorted_by(brick => brick.id)
  while not rest.is_empty() {
    invariant every brick: Brick {
      copies_in(chunks, brick) + rest.count_of(brick) == bricks.count_of(brick)
    }

    // Two bricks that touch are taken at the same time.
    invariant every a in bricks {
      every b in bricks {
        if a.block.touches(b.block) { are_together(chunks, a, b) or (rest.has(a) and rest.has(b)) }
      }
    }

    chunks.push(take_chunk(edit rest))
  }

  chunks
}

// Takes out the first brick, and all that are joined to it. The order in which it finds them is
// part of the saved form, so changing it would make players' saves read as damaged (see `note_of`).
fn take_chunk(edit rest: List<Brick>) -> Chunk {
  require not rest.is_empty()
  claim every brick: Brick {
    result.bricks.count_of(brick) + rest.count_of(brick) == (old rest).count_of(brick)
  }

  claim every a in result.bricks {
    every b in rest { not a.block.touches(b.block) }
  }

  var bricks: List<Brick> = [rest.remove(0)], searched: Size = 0
  while searched < bricks.size {
    invariant not bricks.is_empty() and is_joined(bricks)
    invariant every brick: Brick {
      bricks.count_of(brick) + rest.count_of(brick) == (old rest).count_of(brick)
    }

    // Nothing that's left touches a brick that has been searched.
    invariant every at in 0..searched {
      every b in rest { not bricks[at].block.touches(b.block) }
    }

    match rest.find_where(brick => bricks[searched].touches(brick)) {
      some(at) => bricks.push(rest.remove(at))
      none => searched += 1
    }
  }

  Chunk { bricks }
}

pub fn Chunk.has(self, id: Int) -> Bool {
  claim result == any brick in @bricks { brick.id == id }

  @bricks.any(brick => brick.id == id)
}

pub fn Chunk.spans(self, joint: Joint) -> Bool { @has(joint.first) and @has(joint.second) }

// A chunk is named by its first brick, which has the lowest id of them all.
pub fn Chunk.id(self) -> Int { @bricks[0].id }

pub fn Chunk.ids(self) -> List<Int> { @bricks.map(brick => Int(brick.id)) }

pub fn Chunk.kilos(self) -> Int { @bricks.sum(brick => brick.kilos()) }

pub fn Chunk.volume(self) -> Int { @bricks.sum(brick => brick.block.volume()) }

pub fn Chunk.bounds(self) -> Block { space.bounds(@bricks.map(brick => brick.block)) }
