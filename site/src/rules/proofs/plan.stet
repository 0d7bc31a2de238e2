part of plan

// An id names one brick, so a loose chunk that has the id has that brick, and no box has it too.
pub proof fn id_names_one_brick(plan: Plan, id: Size) {
  require id < plan.house.bricks.size

  spec brick = plan.house.bricks[id]
  claim every chunk in plan.loose { chunk.has(id) == chunk.bricks.has(brick) }
  claim every parcel in plan.parcels {
    every item in parcel.items { item.chunk.has(id) == item.chunk.bricks.has(brick) }
  }

  claim if any chunk in plan.loose { chunk.has(id) } {
    every parcel in plan.parcels {
      every item in parcel.items { not item.chunk.has(id) }
    }
  }

  prove every chunk in plan.loose {
    every other in chunk.bricks { plan.house.bricks.has(other) }
  }

  prove every parcel in plan.parcels {
    every item in parcel.items {
      every other in item.chunk.bricks {
        plan.house.bricks.has(other) and copies_in(plan.loose, other) == 0
      }
    }
  } by {
    has_left_the_plot(plan, parcel, item, other)
  }
}

proof fn has_left_the_plot(plan: Plan, parcel: Parcel, item: Packed, brick: Brick) {
  require plan.parcels.has(parcel) and parcel.items.has(item) and item.chunk.bricks.has(brick)
  claim plan.house.bricks.has(brick) and copies_in(plan.loose, brick) == 0

  prove plan.parcels.sum(other => other.copies_of(brick)) >= 1
}
