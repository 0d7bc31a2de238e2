// The postmaster's quote for the open house, and the mark that his help leaves in the save.
import ../rules/catalog { Job }
import ../rules/quote { Quote }
import ./game
import ./saving

pub live quote = saving.saved.quote_for(game.job, game.plan)

// The move that he has shown, for as long as it's the next in his quote.
pub live shown_move = if game.shop.shown == @quote?.moves.first() { game.shop.shown } else { none }

pub fn save_quote(house: Job, given: Quote) {
  _ = saving.try_change(it => it.save_quote(house, given))
}

// The mark is saved first, since even a move that can't be saved is left among the steps to undo.
pub fn accept_help(given: Quote) -> Bool {
  (house, attempt) = (copy game.job, copy game.shop.attempt)
  saving.try_change(it => it.accept_help(house, attempt, given))
}
