import icons { Icon }
import widgets/tabs
import widgets/toasts
import widgets/tooltips
import ./state/game
import ./rules/catalog { Job }
import ./state/mailing
import ./views/arrival { Arrival }
import ./views/bench { Bench }
import ./views/plot { Plot }
import ./views/receipt { Receipt }

view Page() {
  live is_mailed = mailing.mailed is not none

  <div class="app light">
    <header class="masthead">
      <h1><Icon name={icons.house}/>"Mail Me a House"</h1>
      <tabs.Tabs
        id="jobs"
        aria-label="Houses"
        items={Job.all}
        selected={game.job}
        on.select={mailing.move_on_to(value)}
      >
        view label(job) {
          is_beaten = game.beaten.has(job)
          <span class="job" class.is-beaten={is_beaten}>
            {job.title}
            if is_beaten { <Icon name={icons.star} role="img" aria-label="beaten"/> }
          </span>
        }
      </tabs.Tabs>
      <div class="row">
        <IconButton
          label="Undo"
          icon={icons.undo_2}
          disabled={@is_mailed or not game.shop.can_undo()}
          on.click={game.work(it => it.undo())}
        />
        <IconButton
          label="Redo"
          icon={icons.redo_2}
          disabled={@is_mailed or not game.shop.can_redo()}
          on.click={game.work(it => it.redo())}
        />
        <IconButton
          label="Start over"
          icon={icons.rotate_ccw}
          disabled={@is_mailed}
          on.click={game.work(it => it.start_over())}
        />
      </div>
    </header>
    <main>
      <tabs.Panel id="jobs" class="desk" class.is-mailed={@is_mailed}>
        if mailing.mailed is some(shipment) {
          <Arrival mailed={shipment}/>
        } else {
          <Plot/>
          <Bench/>
          <Receipt/>
        }
      </tabs.Panel>
    </main>
    <toasts.ToastList/>
    <tooltips.Tooltips/>
  </div>
}

view IconButton(label: Literal, icon: icons.Drawing, ...button) {
  <button ... class="ghost icon" aria-label={label} data-tip={label}><Icon name={icon}/></button>
}
