// The save in the browser, which every tab shares.
import json
import storage
import widgets/toasts
import ../play/notes { Notes }
import ../play/reading { is_damaged, read_notes }

const save_key = "mail-me-a-house"

live slot = storage.slot(save_key, Notes {}, from_text: read_notes)
pub live saved = @slot.value
pub live lost = @saved.lost

// A tab that was asleep doesn't hear of other tabs' work until it reads again, or tries to save.
pub fn read_again() { @slot.read_again() }

pub fn change<R: Owned>(make_change: pure fn(edit Notes) -> R) -> R {
  set_damaged_text_aside()
  @slot.change(make_change)
}

// Saves a change that returns false if another tab has got there first, and then tells the player.
pub fn try_change(make_change: pure fn(edit Notes) -> Bool) -> Bool {
  is_saved = change(make_change)
  if not is_saved { tell_of_other_tab() }
  is_saved
}

pub fn tell_of_other_tab() {
  toasts.show("This house was changed in another tab. Here is how it stands now.")
}

pub fn dismiss_losses() {
  seen = copy @lost
  change(it => it.lost.retain(entry => not seen.has(entry)))
}

// To the slot, text that's read in part isn't unread, so it has to be set aside here. Looking for
// damage takes a while, so that's skipped for the text that this tab would have written.
fn set_damaged_text_aside() {
  text = Storage.get(:local, save_key) else return
  if text != json.encode(@saved) and is_damaged(text) {
    _ = Storage.set(:local, "{save_key}.unread", text)
  }
}
