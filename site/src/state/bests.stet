// Each house's best packing, and the stars for beating the postmaster.
import ../play/notes { Notes }
import ../rules/catalog { Job }
import ../rules/shipment { Shipment }
import ../search/rivals { rival_for }
import ./game
import ./saving

// This leaves out the work that's under way, so that the bests aren't restored again at each cut.
live records = Notes { best: saving.saved.best }
pub live best = @records.best_for(game.job)

pub live beaten = Job.all.filter(
  it => @records.best_for(it) is some(mailed) and mailed.bill().total < rival_for(it).bill().total
)

// Returns whether the mailing was helped. The save has a say too, since this tab may have slept.
pub fn record_mailing(mailed: Shipment) -> Bool {
  (mailed_job, attempt, is_helped) = (copy game.job, copy game.shop.attempt, game.shop.is_helped())
  saving.change(it => it.mail(mailed_job, attempt, is_helped, mailed))
}
