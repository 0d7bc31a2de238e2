import random
import ../search/fitting { find_pose }
import ../search/rivals { rival_for }
import ../search/saw
import ./bill
import ./catalog { Job }

// Each number picks one of whatever there is to choose from, so that most moves do something.
pub type Move = saw(u8) | chisel(u8, u8) | rejoin(u8) | pack(u8, u8) | unpack(u8)
pub type Moves = List<Move> where it.size <= 12

// A house that's been part of the way through packing, with some chunks loose and some in boxes.
pub fn played(job: Job, moves: Moves) -> Plan {
  var plan = copy rival_for(job).plan
  plan.unpack_parcel(0)
  for move in moves { make_move(edit plan, move) }
  plan
}

fn nth<T: Copy>(choices: [T], n: u8) -> T? {
  if choices.is_empty() { none } else { choices[n % choices.size] }
}

fn make_move(edit plan: Plan, move: Move) {
  loose_ids = plan.loose.flat_map(chunk => chunk.ids())
  match move {
    :saw(n) => plan.break_off(nth(plan.loose.flat_map(saw.cuts_of), n) else return)
    :chisel(m, n) => plan.break_off([m, n].filter_map(it => nth(loose_ids, it)))
    :rejoin(n) => {
      joint = nth(bill.broken_joints_of(plan), n) else return
      plan.rejoin([joint.first, joint.second])
    }
    :pack(m, n) => {
      chunk = nth(plan.loose, m) else return
      destinations = List.filled_by(plan.parcels.size, index => Destination.parcel(index))
        + BoxSize.all.map(size => Destination.new_box(size))
      destination = nth(destinations, n) else return
      pose = find_pose(plan.parcel_at(destination) else return, chunk) else return
      expect plan.pack(chunk.id(), destination, pose)
    }
    :unpack(n) => plan.unpack(nth(plan.packed(), n)?.chunk.id() else return)
  }
}

test "a plan reads back as it was saved, after any moves" (job: Job, moves: Moves) {
  plan = played(job, moves)
  expect json.decode<PlanNote>(json.encode(note_of(plan))).restore(job.house()) == plan
}

test "a chunk is named by its lowest id, and the plot is in that order" (job: Job, moves: Moves) {
  plan = played(job, moves)
  expect plan.loose.map(chunk => chunk.id()) == plan.loose.filter_map(it => it.ids().min()).sorted()
}

test "a plan reads back as it was saved, whether it's finished or not" {
  job = each(Job.all)
  var plan = copy rival_for(job).plan
  if each(false, true) { plan.unpack_parcel(1) }
  expect json.decode<PlanNote>(json.encode(note_of(plan))).restore(job.house()) == plan
}

test "any note at all restores to a whole house" (note: PlanNote) {
  plan = note.restore(Job.cottage.house())
  chunks = plan.loose + plan.packed().map(item => item.chunk)
  expect chunks.flat_map(chunk => chunk.ids()).sorted() == List.filled_by(35, id => Int(id))
  expect note_of(plan).restore(Job.cottage.house()) == plan
}

test "a plan reads back after each move of a long game" {
  job = each(Job.all)
  var rng = random.new(each(0..3)), plan = Plan(job.house())
  for _ in 0..150 {
    (m, n) = (u8(rng.below(256)), u8(rng.below(256)))
    choices: List<Move> = [:saw(m), :chisel(m, n), :rejoin(m), :pack(m, n), :pack(n, m), :unpack(m)]
    make_move(edit plan, choices[rng.below(choices.size)])
    expect json.decode<PlanNote>(json.encode(note_of(plan))).restore(job.house()) == plan
  }
}
