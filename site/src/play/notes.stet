// What the browser keeps between visits. It's never trusted: a plan is restored by making its cuts
// and packing its boxes again, and whatever the rules refuse is left on the plot.
import json { Json }
import ../rules/catalog { Job }
import ../rules/house { House }
import ../rules/parcel { BoxSize }
import ../rules/plan { Destination, Plan }
import ../rules/pose { Pose }
import ../rules/shipment { Shipment }

pub data ChunkNote is Json { bricks: List<Int>, pose: Pose }
pub data BoxNote is Json { size: BoxSize, chunks: List<ChunkNote> }
pub data PlanNote is Json { loose: List<List<Int>> = [], boxes: List<BoxNote> = [] }

// Both maps go by the job's name. `best` has the cheapest packing that was ever mailed.
pub data Notes is Json {
  job: Job = :cottage,
  under_way: Map<Text, PlanNote> = Map(),
  best: Map<Text, PlanNote> = Map(),
}

pub fn note_of(plan: Plan) -> PlanNote {
  PlanNote {
    loose: plan.loose.map(chunk => chunk.ids()),
    boxes: plan.parcels.map(parcel => BoxNote {
      size: parcel.size,
      chunks: parcel.items.map(item => ChunkNote { bricks: item.chunk.ids(), pose: item.pose }),
    }),
  }
}

pub fn PlanNote.restore(self, take house: House) -> Plan {
  var plan = Plan(house)
  for bricks in @loose { plan.break_off(bricks) }
  for box in @boxes {
    var destination = Destination.new_box(box.size)
    for chunk in box.chunks {
      plan.break_off(chunk.bricks)
      id = chunk.bricks.first() else continue
      if plan.pack(id, destination, chunk.pose) {
        destination = :parcel(Size(plan.parcels.size - 1))
      }
    }
  }

  plan
}

pub fn Notes.plan_for(self, job: Job) -> Plan {
  if @under_way.get(job.name) is some(note) { note.restore(job.house()) } else { Plan(job.house()) }
}

pub fn Notes.best_for(self, job: Job) -> Shipment? {
  Shipment.of((try @best.get(job.name)).restore(job.house()))
}

pub fn Notes.record(edit self, job: Job, mailed: Shipment) {
  if @best_for(job) is some(best) and best.bill().total <= mailed.bill().total { return }
  @best[job.name] = note_of(mailed.plan)
}
