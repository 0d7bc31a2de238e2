import ../search/rivals { rival_for }
import ./catalog { Job }

test "a plan reads back as it was saved, whether it's finished or not" {
  job = each(Job.all)
  var plan = copy rival_for(job).plan
  if each(false, true) { plan.unpack_parcel(1) }
  expect json.decode<PlanNote>(json.encode(note_of(plan))).restore(job.house()) == plan
}

test "any note at all restores to a whole house" (note: PlanNote) {
  plan = note.restore(Job.cottage.house())
  chunks = plan.loose + plan.packed().map(item => item.chunk)
  expect chunks.flat_map(chunk => chunk.ids()).sorted() == List.filled_by(35, id => Int(id))
}
