// A game in which a brick house is broken into chunks, packed in boxes, and mailed to the next
// town.
import widgets/tabs
import widgets/toasts
import widgets/tooltips
import ./state/keys
import ./state/mailing
import ./views/arrival { Arrival }
import ./views/bench { Bench }
import ./views/masthead { Masthead }
import ./views/plot { Plot }
import ./views/receipt { Receipt }

view Page() {
  <div class="app light" on.keydown={keys.press(event)}>
    <Masthead/>
    <main>
      <tabs.Panel id="jobs" class="desk" class.is-mailed={mailing.mailed is not none}>
        if mailing.mailed is some(shipment) {
          <Arrival mailed={shipment}/>
        } else {
          <Plot/>
          <Bench/>
          <Receipt/>
        }
      </tabs.Panel>
    </main>
    <toasts.ToastList/>
    <tooltips.Tooltips/>
  </div>
}
