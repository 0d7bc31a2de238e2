// The page's state: which house is being moved, and how far that has got.
import ../drawing/mesh { mesh_of }
import ../play/workshop { Workshop }
import ../rules/bill { bill_for }
import ../rules/catalog { Job }
import ../rules/plan { Plan }
import ../search/rivals { rival_for }

pub var job = Job.cottage
pub var shop = Workshop(Plan(Job.cottage.house()))

pub live plan = @shop.plan
pub live bill = bill_for(@plan)
pub live rival = rival_for(@job)
pub live loose_mesh = @plan.loose.flat_map(chunk => mesh_of(@plan.house, chunk))
pub live packed_mesh = @plan.packed().flat_map(item => mesh_of(@plan.house, item.chunk))

pub fn choose(next: Job) {
  if next == @job { return }
  @job = next
  @shop = Workshop(Plan(next.house()))
}

pub fn work(change: fn(edit Workshop)) { change(edit @shop) }
