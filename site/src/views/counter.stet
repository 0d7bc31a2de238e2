// The post office's counter, where the postmaster is asked how to finish.
import icons { Icon }
import ../play/aim { describe_move }
import ../play/comparison { standing }
import ../rules/quote { Quote }
import ../state/asking
import ../state/game
import ../state/quotes
import ./mark { WithHelp }

pub view Counter() {
  <section class="counter" aria-label="The postmaster" tabindex="-1">
    <div class="answer" role="status">
      if quotes.quote is some(quote) {
        <Answer quote={quote}/>
      } else if asking.is_thinking {
        <p>"The postmaster is thinking…"</p>
      } else if game.plan.loose.is_empty() {
        <p class="muted">"There's nothing left to ask the postmaster about."</p>
      } else {
        <p class="muted">
          "The postmaster will say what he can finish your work for. A quote isn't help."
        </p>
      }
    </div>
    <Scores/>
    if not game.plan.loose.is_empty() {
      if quotes.quote is not none { <Offers/> }
      <button class="ask" aria-busy={asking.is_thinking} on.click={asking.ask()}>
        <Icon name={icons.concierge_bell}/>"Ask the postmaster"
      </button>
    }
  </section>
}

// These show only in a narrow window, where the bill itself is out of sight.
view Scores() {
  <div class="scores">
    <p><span>"Your bill"</span><b>"${game.bill.total}"</b></p>
    <p><span>"To beat"</span><b>"${game.rival.bill().total}"</b></p>
    if game.is_helped { <WithHelp/> }
  </div>
}

view Answer(quote: Quote) {
  live bill = quote.packing.bill()

  <p class="quote">
    "His quote: ${@bill.postage} postage + ${@bill.mortar} mortar = "
    <b>"${@bill.total}"</b>
    ", {standing(@bill.total, game.rival.bill().total)}."
  </p>
  <p>
    <b class="moves-left">"{quote.moves.size.with_noun("move", "moves")} left."</b>
    if quotes.shown_move is some(move) {
      <span class="next-move">" Next, {describe_move(move, game.plan)}."</span>
    } else if not game.is_helped and not quote.moves.is_empty() {
      <span class="muted">" With his help, this can't be your best."</span>
    }
  </p>
}

view Offers() {
  <div class="offers">
    <button on.click={asking.show_move()}>"Show a move"</button>
    <button
      class.primary={quotes.shown_move is not none}
      disabled={quotes.shown_move is none}
      on.click={asking.make_move()}
    >
      "Do it"
    </button>
    <button on.click={asking.finish()}>"Finish for me"</button>
  </div>
}
