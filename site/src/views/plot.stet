// The left-hand panel, where the house is cut up.
import icons { Icon }
import ../drawing/camera { Orbit }
import ../drawing/facet { Highlight, facets_of }
import ../drawing/plot_scene
import ../drawing/vector { Spot }
import ../game
import ../play/aim { Aim, Tool, aim_at, all_aims, quote }
import ./stage { Stage, Tap }

// The aim is worked out afresh from this, so it can't outlive the chunk that it was about.
type Pointing = nowhere | at(Spot) | nth(Int)

pub var tool = Tool.saw
var pointing = Pointing.nowhere
var orbit = Orbit {}

live camera = plot_scene.camera_for(game.plan.house, @orbit)
live facets = facets_of(game.loose_mesh, @camera)
live aims = all_aims(@tool, game.plan)

live target: Aim? = match @pointing {
  :nowhere => none
  :at(spot) => aim_at(@tool, game.plan, @facets, spot)
  :nth(n) => @aims.get(n)
}

live highlights: List<Highlight> = [
  Highlight { bricks: game.shop.marked, color: plot_scene.chalk },
  Highlight { bricks: @target?.bricks(game.plan) else [], color: plot_scene.aim_color },
]

pub fn choose(next: Tool) {
  @tool = next
  @pointing = :nowhere
  game.work(it => it.drop_everything())
}

fn tap(touch: Tap) {
  tapped = aim_at(@tool, game.plan, @facets, touch.spot)

  // A finger can't hover, so its first tap shows the price of a cut, and its second makes it.
  needs_preview = touch.is_touch and tapped != @target and tapped is some(:cut(_) | :rejoin(_, _))
  @pointing = if needs_preview { :at(touch.spot) } else { :nowhere }
  if not needs_preview and tapped is some(aim) { use(aim) }
}

fn step(by: Int) {
  if @aims.is_empty() { return }
  from = if @pointing is :nth(n) { n } else if by > 0 { -1 } else { 0 }
  @pointing = :nth((from + by).floor_mod(@aims.size))
}

fn use_target() {
  aim = copy @target else return
  if aim is not :mark(_) { @pointing = :nowhere }
  use(aim)
}

fn use(aim: Aim) {
  game.work(it => match aim {
    :cut(ids) => it.cut(ids)
    :mark(id) => it.toggle_mark(id)
    :rejoin(a, b) => it.rejoin([a, b])
  })
}

fn press(event: KeyEvent) {
  match event.key {
    "ArrowRight" | "ArrowDown" => step(1)
    "ArrowLeft" | "ArrowUp" => step(-1)
    "Enter" | " " => use_target()
    else => return
  }

  event.prevent_default()
  event.stop_propagation()
}

table icon_for(tool: Tool) -> icons.Drawing {
  :saw    => icons.slice
  :chisel => icons.pickaxe
  :rejoin => icons.link
}

pub view Plot() {
  <section class="panel plot" aria-label="The house">
    <header>
      <h2><span class="step">"1"</span>"Break"</h2>
      <div class="segmented" role="group" aria-label="Tools">
        for choice in Tool.all {
          <button aria-pressed={choice == @tool} on.click={choose(choice)}>
            <Icon name={icon_for(choice)}/>{choice.label}
          </button>
        }
      </div>
    </header>
    <Stage
      id="house"
      tabindex="0"
      shapes={plot_scene.picture(game.plan.house, @camera, @facets, @highlights)}
      label={game.job.title}
      class.is-aimed={@target is not none}
      on.hover={@pointing = if value is some(spot) { :at(spot) } else { :nowhere }}
      on.drag={@orbit.drag(value.dx, value.dy)}
      on.tap={tap(value)}
      on.keydown={press(event)}
      on.blur={@pointing = :nowhere}
    />
    <div class="caption">
      <p role="status" class.is-aimed={@target is not none}>
        {@target?.describe(game.plan) else @tool.hint}
      </p>
      if not game.shop.marked.is_empty() {
        <button class="primary" on.click={game.work(it => it.cut_marked())}>
          "Break off: {quote(game.plan, game.shop.marked)}"
        </button>
      }
    </div>
  </section>
}
