// Which house is being moved, how far that has got, and what's kept between visits.
import widgets/dialog
import ../drawing/mesh { mesh_of }
import ../play/attempts { Work }
import ../play/notes { Cause, would_be_lost }
import ../play/workshop { Workshop }
import ../rules/bill { bill_for }
import ../rules/catalog { Job }
import ../rules/plan { Plan }
import ../rules/shipment { Shipment }
import ../search/rivals { rival_for }
import ./bests
import ./saving
import ./sound

// Each tab chooses its own house, but they all share the work on it.
pub var job = saving.saved.job
pub var shop = saved_shop(@job)

fn saved_shop(house: Job) -> Workshop {
  attempts = saving.saved.attempts_at(house)
    else return Workshop(Plan(house.house()), attempt: new_attempt())
  Workshop.from_save(saving.saved.plan_for(house), attempts)
}

fn new_attempt() -> Int { Random.below(1_000_000_000_000) }

// The other houses that this tab has had open, with their steps to undo.
var put_aside = Map<Job, Workshop>()

pub live plan = @shop.plan
pub live bill = bill_for(@plan)
pub live is_helped = @shop.is_helped()
pub live rival = rival_for(@job)
pub live loose_mesh = @plan.loose.flat_map(chunk => mesh_of(@plan.house, chunk))
pub live packed_mesh = @plan.packed().flat_map(item => mesh_of(@plan.house, item.chunk))

pub fn choose(next: Job) {
  if next == @job { return }
  @shop.clear_up()
  @put_aside[@job] = @shop
  @job = next
  @shop = @put_aside.swap_remove(next) else saved_shop(next)
  saving.change(it => it.job = next)
}

live saved_plan = saving.saved.plan_for(@job)
live saved_attempts = saving.saved.attempts_at(@job)

// Takes in what another tab has done to this house. That's a step to undo, so what it replaces
// isn't lost either. The slot's `on.outside_change` won't do, since it can run in the middle of a
// save, and would take back the move that's being saved.
task catch_up {
  restart on @saved_plan, @saved_attempts

  @shop.catch_up(@saved_plan, @saved_attempts, new_attempt())
}

// A house that's put aside takes in marks at once, since the save may lose them before it's opened.
task take_in_marks {
  restart on saving.saved.attempts

  for house, edit aside in @put_aside {
    if saving.saved.attempts_at(house) is some(attempts) { aside.take_in_marks(attempts) }
  }
}

pub fn work(change: fn(edit Workshop), cause: Cause = :move) {
  before = @shop.work()
  change(edit @shop)
  (worked_on, after, is_marked) = (copy @job, @shop.work(), @shop.is_helped())
  if after == before { return }
  if not saving.try_change(it => it.save_move(worked_on, before, after, cause, is_marked)) {
    return
  }

  if after.plan == before.plan { return }
  is_more_broken = bill_for(after.plan).broken_joints > bill_for(before.plan).broken_joints
  sound.play(if is_more_broken { :crack } else { :thud })
}

pub fn undo() { work(it => it.undo(), cause: :undo_or_redo) }
pub fn redo() { work(it => it.redo(), cause: :undo_or_redo) }

pub table Replacement | verb: Str    | outcome: Str {
  start_over          | "Start over" | "the house as it first stood"
  reopen              | "Reopen"     | "your best packing"
}

// The work and the best as they're saved, and as they were when a replacement was last asked for.
live saved_house =
  (Work { plan: @saved_plan, attempt: @saved_attempts?.current else @shop.attempt }, bests.best)

var asked_about: (Work, Shipment?)? = none

pub action replace_work(way: Replacement) {
  skip if running

  // A tab that was asleep may have missed a change, both before the question and while it shows.
  saving.read_again()
  @asked_about = (@shop.work(), bests.best)
  if would_be_lost(@shop.plan, bests.best) {
    is_agreed = await dialog.confirm(
      "Give up your work on {@job.title}?",
      detail: "Its bill stands at ${@bill.total}. It would be replaced by {way.outcome}.",
      accept: way.verb,
      decline: "Keep my work",
      is_destructive: true,
    )
    if not is_agreed { return }
    saving.read_again()
  }

  attempt = new_attempt()
  if @asked_about != @saved_house {
    saving.tell_of_other_tab()
  } else if way == :start_over {
    work(it => it.start_over(attempt))
  } else if copy bests.best is some(mailed) {
    work(it => it.reopen(mailed, attempt))
  }
}

task withdraw_question {
  restart on @saved_house

  if replace_work.running and @asked_about != @saved_house {
    replace_work.stop()
    saving.tell_of_other_tab()
  }
}
