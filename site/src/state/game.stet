// This tab's workshops: which house is open, the moves that are made on it, and keeping them in
// step with the save.
import ../drawing/mesh { mesh_of }
import ../play/notes { Cause }
import ../play/workshop { Workshop }
import ../rules/bill { bill_for }
import ../rules/catalog { Job }
import ../rules/plan { Plan }
import ../search/rivals { rival_for }
import ./saving
import ./sound

// Each tab chooses its own house, but they all share the work on it.
pub var job = saving.saved.job
pub var shop = saved_shop(@job)

fn saved_shop(house: Job) -> Workshop {
  attempts = saving.saved.attempts_at(house)
    else return Workshop(Plan(house.house()), attempt: new_attempt())
  Workshop.from_save(saving.saved.plan_for(house), attempts)
}

pub fn new_attempt() -> Int { Random.below(1_000_000_000_000) }

// The other houses that this tab has had open, with their steps to undo.
var put_aside = Map<Job, Workshop>()

pub live plan = @shop.plan
pub live bill = bill_for(@plan)
pub live is_helped = @shop.is_helped()
pub live rival = rival_for(@job)
pub live loose_mesh = @plan.loose.flat_map(chunk => mesh_of(@plan.house, chunk))
pub live packed_mesh = @plan.packed().flat_map(item => mesh_of(@plan.house, item.chunk))

pub fn choose(next: Job) {
  if next == @job { return }
  @shop.clear_up()
  @put_aside[@job] = @shop
  @job = next
  @shop = @put_aside.swap_remove(next) else saved_shop(next)
  saving.change(it => it.job = next)
}

pub live saved_plan = saving.saved.plan_for(@job)
pub live saved_attempts = saving.saved.attempts_at(@job)

// Takes in what another tab has done to this house. That's a step to undo, so what it replaces
// isn't lost either. The slot's `on.outside_change` won't do, since it can run in the middle of a
// save, and would take back the move that's being saved.
task catch_up {
  restart on @saved_plan, @saved_attempts

  @shop.catch_up(@saved_plan, @saved_attempts, new_attempt())
}

// A house that's put aside takes in marks at once, since the save may lose them before it's opened.
task take_in_marks {
  restart on saving.saved.attempts

  for house, edit aside in @put_aside {
    if saving.saved.attempts_at(house) is some(attempts) { aside.take_in_marks(attempts) }
  }
}

pub fn work(change: fn(edit Workshop), cause: Cause = :move) {
  before = @shop.work()
  change(edit @shop)
  (worked_on, after, is_marked) = (copy @job, @shop.work(), @shop.is_helped())
  if after == before { return }
  if not saving.try_change(it => it.save_move(worked_on, before, after, cause, is_marked)) {
    return
  }

  if after.plan == before.plan { return }
  is_more_broken = bill_for(after.plan).broken_joints > bill_for(before.plan).broken_joints
  sound.play(if is_more_broken { :crack } else { :thud })
}

pub fn undo() { work(it => it.undo(), cause: :undo_or_redo) }
pub fn redo() { work(it => it.redo(), cause: :undo_or_redo) }
