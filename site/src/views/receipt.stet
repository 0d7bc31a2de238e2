// The running bill, beside the postmaster's.
import icons { Icon }
import ../state/bests
import ../state/game
import ../state/mailing
import ../state/replacing
import ./mark { WithHelp }

pub view Receipt() {
  live bill = game.bill
  live packed = game.plan.packed().sum(item => item.chunk.bricks.size)
  live bricks = game.plan.house.bricks.size

  <section class="receipt" aria-label="The bill">
    <p class="letter">
      "Kindly send "
      <b>{game.job.title}</b>
      " on to {game.job.town}, every brick of it. Mind the postage, and mind the mortar."
      <cite>{game.job.owner}</cite>
    </p>
    <dl>
      <div>
        <dt>"Postage"<small>{game.plan.parcels.size.with_noun("box", "boxes")}</small></dt>
        <dd>"${@bill.postage}"</dd>
      </div>
      <div>
        <dt>
          "Mortar"
          <small>
            "{@bill.broken_joints.with_noun("joint", "joints")} at ${game.plan.house.joint_price}"
          </small>
        </dt>
        <dd>"${@bill.mortar}"</dd>
      </div>
      <div class="total">
        <dt>
          "Your bill" if game.is_helped { <WithHelp/> }
        </dt>
        <dd>"${@bill.total}"</dd>
      </div>
    </dl>
    <p class="postmark">"To beat" <b>"${game.rival.bill().total}"</b> "Postmaster"</p>
    if bests.best is some(best) {
      <p class="best">
        <span>"Your best: " <b>"${best.bill().total}"</b></span>
        <button
          class="link"
          disabled={best.plan == game.plan and not game.is_helped}
          on.click={replacing.replace_work(:reopen)}
        >
          "Reopen"
        </button>
      </p>
    }
    <footer>
      <div class="gauge"><div style.width="{100 * @packed / @bricks}%"></div></div>
      <p class="muted">"{@packed} of {@bricks} bricks packed"</p>
      <button
        class="primary mail"
        disabled={not game.plan.loose.is_empty()}
        on.click={mailing.mail()}
      >
        <Icon name={icons.send}/>"Mail it"
      </button>
    </footer>
  </section>
}
