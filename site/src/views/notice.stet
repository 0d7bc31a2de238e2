import ../play/entry { notice_of }
import ../state/game

// Says what a damaged save has cost, until it's dismissed.
pub view Notice() {
  if not game.lost.is_empty() {
    <div class="notice alert warning">
      <p role="alert">{notice_of(game.lost)}</p>
      <button class="small" on.click={game.dismiss_losses()}>"Dismiss"</button>
    </div>
  }
}
