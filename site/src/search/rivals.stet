// The postmaster's packing of each house. He searches when the page is built, so nobody waits for
// him, and the page packs each house again from his notes.
import ../rules/catalog { Job }
import ../rules/plan_note { PlanNote, note_of }
import ../rules/shipment { Shipment }
import ./postmaster

// This many leaves him good, but beatable.
const rounds = 100

// Each house has a constant of its own, since the build limits the work for one.
const cottage: PlanNote = search(:cottage)
const toll_gate: PlanNote = search(:toll_gate)
const bakery: PlanNote = search(:bakery)
const chapel: PlanNote = search(:chapel)

fn search(job: Job) -> PlanNote { note_of(postmaster.pack(job.house(), rounds).plan) }

pub fn rival_for(job: Job) -> Shipment {
  claim result.plan.house == Frozen.of(job.house())

  note = match job {
    :cottage => cottage
    :toll_gate => toll_gate
    :bakery => bakery
    :chapel => chapel
  }

  Shipment.of(note.restore(job.house())) else panic("the postmaster's notes leave a chunk behind")
}
