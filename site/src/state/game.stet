// Which house is being moved, how far that has got, and what's kept between visits.
import storage
import widgets/dialog
import widgets/toasts
import ../drawing/mesh { mesh_of }
import ../play/attempts { Work }
import ../play/notes { Cause, Notes, would_be_lost }
import ../play/reading { read_intact, read_notes }
import ../play/workshop { Workshop }
import ../rules/bill { bill_for }
import ../rules/catalog { Job }
import ../rules/plan { Plan }
import ../rules/quote { Quote }
import ../rules/shipment { Shipment }
import ../search/rivals { rival_for }
import ./sound

const changed_elsewhere = "This house was changed in another tab. Here is how it stands now."
const save_key = "mail-me-a-house"

live saved = storage.slot(save_key, Notes {}, from_text: read_notes)
pub live lost = @saved.value.lost

// To the slot, text that's read in part isn't unread, so it has to be set aside here.
fn save<R: Owned>(change: pure fn(edit Notes) -> R) -> R {
  if Storage.get(:local, save_key) is some(text) and read_intact(text) is none {
    _ = Storage.set(:local, "{save_key}.unread", text)
  }

  @saved.change(change)
}

pub fn dismiss_losses() {
  shown = copy @lost
  save(it => it.lost.retain(loss => not shown.has(loss)))
}

// Each tab chooses its own house, but they all share the work on it.
pub var job = @saved.value.job
pub var shop = saved_shop(@job)

fn saved_shop(house: Job) -> Workshop {
  Workshop(@saved.value.plan_for(house), attempt: @saved.value.attempts_at(house).current)
}

// The other houses that this tab has had open, with their steps to undo.
var put_aside = Map<Job, Workshop>()

pub live plan = @shop.plan
pub live bill = bill_for(@plan)
pub live is_helped = @saved.value.is_helped(@job, @shop.attempt)
pub live rival = rival_for(@job)
pub live loose_mesh = @plan.loose.flat_map(chunk => mesh_of(@plan.house, chunk))
pub live packed_mesh = @plan.packed().flat_map(item => mesh_of(@plan.house, item.chunk))

// This leaves out the work that's under way, so that the bests aren't restored again at each cut.
live records = Notes { best: @saved.value.best }
pub live best = @records.best_for(@job)

pub live beaten = Job.all.filter(
  it => @records.best_for(it) is some(mailed) and mailed.bill().total < rival_for(it).bill().total
)

pub fn choose(next: Job) {
  if next == @job { return }
  @shop.clear_up()
  @put_aside[@job] = @shop
  @job = next
  @shop = @put_aside.swap_remove(next) else saved_shop(next)
  save(it => it.job = next)
}

live saved_work = @saved.value.work_for(@job)

// Takes in what another tab has done to this house. That's a step to undo, so what it replaces
// isn't lost either. The slot's `on.outside_change` won't do, since it can run in the middle of a
// save, and would take back the move that's being saved.
task catch_up {
  restart on @saved_work

  if @saved_work != @shop.work() {
    @shop.replace_work(@saved_work, @saved.value.attempts_at(@job))
  }
}

pub fn work(change: fn(edit Workshop), cause: Cause = :move) {
  before = @shop.work()
  change(edit @shop)
  (worked_on, after) = (copy @job, @shop.work())
  if after == before { return }

  // A tab that was asleep doesn't hear of other tabs' work until it tries to save.
  if not save(it => it.save_move(worked_on, before, after, cause)) {
    toasts.show(changed_elsewhere)
    return
  }

  if after.plan == before.plan { return }
  is_more_broken = bill_for(after.plan).broken_joints > bill_for(before.plan).broken_joints
  sound.play(if is_more_broken { :crack } else { :thud })
}

pub fn undo() { work(it => it.undo(), cause: :undo_or_redo) }
pub fn redo() { work(it => it.redo(), cause: :undo_or_redo) }

pub live quote = @saved.value.quote_for(@job, @plan)

// The move that he has shown, for as long as it's the next in his quote.
pub live shown_move = if @shop.shown == @quote?.moves.first() { @shop.shown } else { none }

pub fn saved_plan_for(house: Job) -> Plan { @saved.value.plan_for(house) }

pub fn save_quote(house: Job, given: Quote) {
  if not save(it => it.save_quote(house, given)) { toasts.show(changed_elsewhere) }
}

// The mark is saved first, since even a move that can't be saved is left among the steps to undo.
pub fn accept_help(given: Quote) -> Bool {
  (house, attempt) = (copy @job, copy @shop.attempt)
  is_accepted = save(it => it.accept_help(house, attempt, given))
  if not is_accepted { toasts.show(changed_elsewhere) }
  is_accepted
}

// Returns whether the mailing was helped. That's as the save has it, since this tab may have slept.
pub fn mail(mailed: Shipment) -> Bool {
  (mailed_job, attempt) = (copy @job, copy @shop.attempt)
  save(it => it.mail(mailed_job, attempt, mailed))
}

pub table Replacement | verb: Str    | outcome: Str {
  start_over          | "Start over" | "the house as it first stood"
  reopen              | "Reopen"     | "your best packing"
}

// The work and the best as they're saved, and as they were when a replacement was last asked for.
live saved_house = (@saved_work, @best)
var asked_about: (Work, Shipment?)? = none

pub action replace_work(way: Replacement) {
  skip if running

  // A tab that was asleep may have missed a change, both before the question and while it shows.
  @saved.read_again()
  @asked_about = (@shop.work(), @best)
  if would_be_lost(@shop.plan, @best) {
    is_agreed = await dialog.confirm(
      "Give up your work on {@job.title}?",
      detail: "Its bill stands at ${@bill.total}. It would be replaced by {way.outcome}.",
      accept: way.verb,
      decline: "Keep my work",
      is_destructive: true,
    )
    if not is_agreed { return }
    @saved.read_again()
  }

  attempts = @saved.value.attempts_at(@job).and_another()
  if @asked_about != @saved_house {
    toasts.show(changed_elsewhere)
  } else if way == :start_over {
    work(it => it.start_over(attempts), cause: :new_attempt)
  } else if copy @best is some(mailed) {
    work(it => it.reopen(mailed, attempts), cause: :new_attempt)
  }
}

task withdraw_question {
  restart on @saved_house

  if replace_work.running and @asked_about != @saved_house {
    replace_work.stop()
    toasts.show(changed_elsewhere)
  }
}
