// The house on its plot: which tool is in use, and what it's aimed at.
import ../drawing/camera { Orbit }
import ../drawing/facet { Highlight, facets_of }
import ../drawing/plot_scene
import ../drawing/shape { white }
import ../drawing/vector { Spot }
import ../play/aim { Aim, Tool, aim_at, all_aims }
import ../play/pieces { pieces_of }
import ../play/pointing { Pointing }
import ./game
import ./quotes

// How far a mouse may slip between the halves of a double click, in the picture's units.
const longest_slip = 10.0

pub var tool = Tool.saw
var pointing = Pointing.nowhere
var orbit = Orbit {}

live camera = plot_scene.camera_for(game.plan.house, @orbit)
live facets = facets_of(game.loose_mesh, @camera)
live gone = facets_of(game.packed_mesh, @camera)
live aims = all_aims(@tool, game.plan)

pub live target: Aim? = match @pointing {
  :nowhere | :just_clicked(_) => none
  :at(spot) => aim_at(@tool, game.plan, @facets, spot)
  :nth(n) => @aims.get(n)
  :shelved(id) if game.shop.hand?.chunk.id() == id => none
  :shelved(id) => game.plan.loose_chunk_with(id).map(chunk => Aim.lift(chunk.id()))
}

pub live shown_cut: List<Int> = if quotes.shown_move is some(:cut(ids)) { ids } else { [] }

// The bricks whose price is showing.
live to_cut: List<Int> = match @target {
  some(:cut(ids)) => ids
  else => if game.shop.chalked.is_empty() { @shown_cut } else { game.shop.chalked }
}

pub live pieces = pieces_of(game.plan, @to_cut)

live highlights: List<Highlight> = [
  Highlight { bricks: game.shop.hand?.chunk.ids() else [], color: white },
  Highlight { bricks: @shown_cut, color: plot_scene.shown_color },
  Highlight { bricks: game.shop.chalked, color: plot_scene.chalk },
  Highlight { bricks: @target?.bricks(game.plan) else [], color: plot_scene.aim_color },
]

pub live picture = plot_scene.picture(game.plan.house, @camera, @facets, @gone, @highlights)
  + plot_scene.glow(game.plan.house, @camera, @facets, @shown_cut)

pub fn choose(next: Tool) {
  // Taking up any tool empties the hand, but only a different one wipes the chalk.
  if next != @tool or game.shop.hand is not none { game.work(it => it.drop_everything()) }
  @tool = next
  @pointing = :nowhere
}

// After a click, nothing is aimed at until the pointer has moved on. So a double click cuts once.
pub fn hover(spot: Spot?) {
  if @pointing is :just_clicked(from) and spot is some(to) and to.distance_to(from) < longest_slip {
    return
  }

  @pointing = if spot is some(it) { :at(it) } else { :nowhere }
}

pub fn look_away() { @pointing = :nowhere }

pub fn hover_on_shelf(id: Int?) {
  @pointing = if id is some(it) { :shelved(it) } else { :nowhere }
}

pub fn drag(dx: F64, dy: F64) { @orbit.drag(dx, dy) }

// A cut is only made once its price has been shown. A finger can't hover, so that takes it two
// taps.
pub fn tap(spot: Spot) {
  tapped = aim_at(@tool, game.plan, @facets, spot)
  needs_preview = tapped != @target and tapped is some(:cut(_) | :rejoin(_, _))
  @pointing = if needs_preview { :at(spot) } else { :just_clicked(spot) }
  if not needs_preview and tapped is some(aim) { use(aim) }
}

pub fn step(by: Int) { @pointing.step(by, @aims.size) }

pub fn use_target() {
  aim = copy @target else return
  if aim is not :chalk(_) { @pointing = :nowhere }
  use(aim)
}

fn use(aim: Aim) {
  game.work(it => match aim {
    :cut(ids) => it.cut(ids)
    :chalk(id) => it.toggle_chalk(id)
    :rejoin(a, b) => it.rejoin([a, b])
    :lift(id) => it.pick_up(id)
  })
}
