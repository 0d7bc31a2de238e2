import icons { Icon }
import widgets/tabs
import widgets/toasts
import widgets/tooltips
import ./state/game
import ./rules/catalog { Job }
import ./views/bench { Bench }
import ./views/plot { Plot }
import ./views/receipt { Receipt }

view Page() {
  <div class="app light">
    <header class="masthead">
      <h1><Icon name={icons.house}/>"Mail Me a House"</h1>
      <tabs.Tabs
        id="jobs"
        aria-label="Houses"
        items={Job.all}
        selected={game.job}
        on.select={game.choose(value)}
      >
        view label(job) { {job.title} }
      </tabs.Tabs>
      <div class="row">
        <IconButton
          label="Undo"
          icon={icons.undo_2}
          disabled={not game.shop.can_undo()}
          on.click={game.work(it => it.undo())}
        />
        <IconButton
          label="Redo"
          icon={icons.redo_2}
          disabled={not game.shop.can_redo()}
          on.click={game.work(it => it.redo())}
        />
        <IconButton
          label="Start over"
          icon={icons.rotate_ccw}
          on.click={game.work(it => it.start_over())}
        />
      </div>
    </header>
    <main>
      <tabs.Panel id="jobs" class="desk">
        <Plot/>
        <Bench/>
        <Receipt/>
      </tabs.Panel>
    </main>
    <toasts.ToastList/>
    <tooltips.Tooltips/>
  </div>
}

view IconButton(label: Literal, icon: icons.Drawing, ...button) {
  <button ... class="ghost icon" aria-label={label} data-tip={label}><Icon name={icon}/></button>
}
