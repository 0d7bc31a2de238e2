import ../play/entry { notice_of }
import ../state/saving

// Says what a damaged save has cost, until it's dismissed.
pub view Notice() {
  if not saving.lost.is_empty() {
    <div class="notice alert warning">
      <p role="alert">{notice_of(saving.lost)}</p>
      <button class="small" on.click={saving.dismiss_losses()}>"Dismiss"</button>
    </div>
  }
}
