// What the browser keeps between visits.
import json { Json }
import ../rules/catalog { Job }
import ../rules/plan { Plan }
import ../rules/plan_note { PlanNote, note_of }
import ../rules/shipment { Shipment }

// Both maps go by the job's name. `best` has the cheapest packing that was ever mailed.
pub data Notes is Json {
  job: Job = :cottage,
  under_way: Map<Text, PlanNote> = Map(),
  best: Map<Text, PlanNote> = Map(),
}

pub fn Notes.plan_for(self, job: Job) -> Plan {
  if @under_way.get(job.name) is some(note) { note.restore(job.house()) } else { Plan(job.house()) }
}

pub fn Notes.best_for(self, job: Job) -> Shipment? {
  Shipment.of((try @best.get(job.name)).restore(job.house()))
}

pub fn Notes.record(edit self, job: Job, mailed: Shipment) {
  if @best_for(job) is some(best) and best.bill().total <= mailed.bill().total { return }
  @best[job.name] = note_of(mailed.plan)
}
