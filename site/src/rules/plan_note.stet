// A plan written down as plain data. A note is never trusted: the plan is restored by making its
// cuts and packing its boxes again, and whatever the rules refuse is left on the plot.
import json { Json }
import ./house { House }
import ./parcel { BoxSize }
import ./plan { Destination, Plan }
import ./pose { Pose }

pub data ChunkNote is Json { bricks: List<Int>, pose: Pose }
pub data BoxNote is Json { size: BoxSize, chunks: List<ChunkNote> }
pub data PlanNote is Json { loose: List<List<Int>> = [], boxes: List<BoxNote> = [] }

// The order of each list here is part of the saved form, down to a chunk's bricks, which are as
// `take_chunk` found them. `read_notes` takes a note for damaged unless this would write just the
// same, so even sorting the ids would drop every best that players have saved.
pub fn note_of(plan: Plan) -> PlanNote {
  PlanNote {
    loose: plan.loose.map(chunk => chunk.ids()),
    boxes: plan.parcels.map(parcel => BoxNote {
      size: parcel.size,
      chunks: parcel.items.map(item => ChunkNote { bricks: item.chunk.ids(), pose: item.pose }),
    }),
  }
}

pub fn PlanNote.restore(self, take house: House) -> Plan {
  claim result.house == Frozen.of(house)

  var plan = Plan(house)
  for bricks in @loose { plan.break_off(bricks) }
  for box in @boxes {
    var destination = Destination.new_box(box.size)
    for chunk in box.chunks {
      plan.break_off(chunk.bricks)
      id = chunk.bricks.first() else continue
      if plan.pack(id, destination, chunk.pose) {
        destination = :parcel(Size(plan.parcels.size - 1))
      }
    }
  }

  plan
}
