// The delivery, and the final bill.
import icons { Icon }
import extra/data_table
import ../drawing/delivery_scene { picture_width }
import ../play/comparison
import ../rules/shipment { Shipment }
import ../state/game
import ../state/mailing
import ./mark { WithHelp }
import ./stage { Stage }

pub view Arrival(mailed: Shipment) {
  <section class="panel arrival" aria-label="The new plot">
    <header>
      <h2><span class="step">"3"</span>"Deliver to {game.job.town}"</h2>
      <span class="muted">
        if mailing.sender == :player { "Your packing" } else { "The postmaster's packing" }
      </span>
    </header>
    <Stage
      id="new-plot"
      tabindex="-1"
      autofocus
      shapes={mailing.picture}
      width={picture_width}
      label="{game.job.title}, being rebuilt"
      on.drag={mailing.drag(value.dx, value.dy)}
    />
    <div class="caption">
      <p role="status" class="is-aimed">{news()}</p>
      if not mailing.is_over {
        <button on.click={mailing.skip()}>
          <Icon name={icons.fast_forward}/>"Skip to the bill"
        </button>
      }
    </div>
  </section>
  <section class="receipt" aria-label="The final bill" tabindex="-1" autofocus={mailing.is_over}>
    if mailing.is_over { <FinalBill mailed={mailed}/> } else { <Tally/> }
  </section>
}

fn news() -> Text {
  if mailing.is_over {
    return "{game.job.title} is home, with its new mortar in gold."
  }

  (at, parcels) = (mailing.progress.unpacked, mailing.watched.parcels)
  parcel = parcels.get(at) else return "The mason is mending the joints."
  "Parcel {at + 1} of {parcels.size}: {parcel.items.size.with_noun("chunk", "chunks")}, {parcel.kilos()} kg"
}

view Tally() {
  live arrived = mailing.watched.arrived(mailing.progress)
  live mended = mailing.watched.joints_mended(mailing.progress)

  <h2>
    "Paid so far" if mailing.is_helped and mailing.sender == :player { <WithHelp/> }
  </h2>
  <div class="charges">
    <dl>
      for index, parcel in @arrived key index {
        <div class="new">
          <dt>{parcel.size.label}</dt><dd>"${parcel.size.postage}"</dd>
        </div>
      }
      if @mended > 0 {
        <div class="new">
          <dt>"{@mended.with_noun("joint", "joints")} mended"</dt>
          <dd>"${@mended * game.plan.house.joint_price}"</dd>
        </div>
      }
    </dl>
  </div>
  <dl>
    <div class="total"><dt>"Total"</dt><dd>"${mailing.watched.paid(mailing.progress)}"</dd></div>
  </dl>
}

view FinalBill(mailed: Shipment) {
  live yours = mailed.bill().total
  live to_beat = game.rival.bill().total
  live columns = [
    data_table.column("item", "Item", sortable: false),
    data_table.column("yours", "You", sortable: false, numeric: true),
    data_table.column("postmasters", "Postmaster", sortable: false, numeric: true),
  ]
  live table = data_table.table(comparison.rows(mailed, game.rival), row => row.item, @columns)

  <h2 class="verdict" class.is-won={@yours < @to_beat} role="status">
    {comparison.verdict(@yours, @to_beat)}
  </h2>
  if mailing.is_helped {
    <p class="no-best"><WithHelp/>"It earns no best and no star."</p>
  }
  <data_table.Table table={@table} label="The two bills" cards={false} class="bills"/>
  <footer>
    if mailing.sender == :player {
      <button on.click={mailing.watch(:postmaster)}>"Watch the postmaster's packing"</button>
    } else {
      <button on.click={mailing.watch(:player)}>"Watch yours again"</button>
    }
    <button class.primary={@yours >= @to_beat} on.click={mailing.close()}>"Repack for less"</button>
    if game.job.next() is some(next) {
      <button class.primary={@yours < @to_beat} on.click={mailing.move_on_to(next)}>
        "On to {next.title}"
      </button>
    }
  </footer>
}
