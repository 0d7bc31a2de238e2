// A game in which a brick house is broken into chunks, packed in boxes, and mailed to the next
// town.
import browser
import widgets/dialog
import widgets/toasts
import widgets/tooltips
import ./play/notes { Notes, would_be_lost }
import ./play/workshop { Workshop }
import ./state/game
import ./state/keys
import ./state/mailing
import ./state/quotes
import ./state/sound { BrowserSpeaker, Speaker }
import ./views/arrival { Arrival }
import ./views/bench { Bench }
import ./views/counter { Counter }
import ./views/masthead { Masthead }
import ./views/notice { Notice }
import ./views/plot { Plot }
import ./views/receipt { Receipt }
import ./views/taps { guard_buttons }

with Speaker = BrowserSpeaker {}

// Every noise goes through the one function that knows whether the sound is off.
claim never uses Speaker except [sound.play]

// Start over and Reopen never replace work that would be lost, unless the player has agreed to it.
claim before Workshop.start_over(shop, _) { may_replace(shop) }
claim before Workshop.reopen(shop, _, _) { may_replace(shop) }

claim never uses Workshop.replace_work except [Workshop.start_over, Workshop.reopen, game.catch_up]

// A best is only ever set by the one function that leaves out helped mailings.
claim never uses Notes.record except [Notes.mail]

// The postmaster shows or makes no move until its attempt has been marked as helped.
claim before Workshop.show(_, _) { quotes.accept_help returned true }
claim before Workshop.make(_, _) { quotes.accept_help returned true }
claim before Workshop.finish(_, _) { quotes.accept_help returned true }

spec fn may_replace(shop: Workshop) -> Bool {
  dialog.confirm returned true or would_be_lost(shop.plan) returned false
}

view Page() {
  <div class="app light" on.mount={guard_buttons(element)} on.keydown={keys.press(event)}>
    <Masthead/>
    <Notice/>
    <main>
      // A tabs.Panel would take the focus, and its ring would frame the whole page.
      <div
        id="jobs-panel"
        role="tabpanel"
        aria-labelledby="jobs-tab"
        class="desk"
        class.is-mailed={mailing.mailed is not none}
      >
        if mailing.mailed is some(shipment) {
          <Arrival mailed={shipment}/>
        } else {
          <Plot/>
          <Bench/>
          <Counter/>
          <Receipt/>
        }
      </div>
    </main>
    <dialog.ConfirmDialog/>
    <toasts.ToastList/>
    <tooltips.Tooltips/>
  </div>
}
