// Start over and Reopen, and the question that they ask before any work would be lost.
import widgets/dialog
import ../play/attempts { Work }
import ../play/notes { would_be_lost }
import ../rules/shipment { Shipment }
import ./bests
import ./game
import ./saving

pub table Replacement | verb: Str    | outcome: Str {
  start_over          | "Start over" | "the house as it first stood"
  reopen              | "Reopen"     | "your best packing"
}

// The work and the best as they're saved, and as they were when a replacement was last asked for.
live saved_house = (
  Work { plan: game.saved_plan, attempt: game.saved_attempts?.current else game.shop.attempt },
  bests.best,
)

var asked_about: (Work, Shipment?)? = none

pub action replace_work(way: Replacement) {
  skip if running

  // A tab that was asleep may have missed a change, both before the question and while it shows.
  saving.read_again()
  @asked_about = (game.shop.work(), bests.best)
  if would_be_lost(game.shop.plan, bests.best) {
    is_agreed = await dialog.confirm(
      "Give up your work on {game.job.title}?",
      detail: "Its bill stands at ${game.bill.total}. It would be replaced by {way.outcome}.",
      accept: way.verb,
      decline: "Keep my work",
      is_destructive: true,
    )
    if not is_agreed { return }
    saving.read_again()
  }

  attempt = game.new_attempt()
  if @asked_about != @saved_house {
    saving.tell_of_other_tab()
  } else if way == :start_over {
    game.work(it => it.start_over(attempt))
  } else if copy bests.best is some(mailed) {
    game.work(it => it.reopen(mailed, attempt))
  }
}

task withdraw_question {
  restart on @saved_house

  if replace_work.running and @asked_about != @saved_house {
    replace_work.stop()
    saving.tell_of_other_tab()
  }
}
