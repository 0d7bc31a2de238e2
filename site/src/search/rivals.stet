// The postmaster's packing of each house. These are worked out when the page is built, so nobody
// waits for them. Each has a constant of its own, since the build limits the work for one.
import ../rules/catalog { Job }
import ../rules/shipment { Shipment }
import ./postmaster

// This many leaves him good, but beatable.
const rounds = 100

const cottage: Shipment = postmaster.pack(Job.cottage.house(), rounds)
const toll_gate: Shipment = postmaster.pack(Job.toll_gate.house(), rounds)
const bakery: Shipment = postmaster.pack(Job.bakery.house(), rounds)
const chapel: Shipment = postmaster.pack(Job.chapel.house(), rounds)

pub fn rival_for(job: Job) -> Shipment {
  match job {
    :cottage => cottage
    :toll_gate => toll_gate
    :bakery => bakery
    :chapel => chapel
  }
}
