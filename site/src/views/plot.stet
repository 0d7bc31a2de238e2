// The left-hand panel, where the house is cut up.
import icons { Icon }
import ../play/aim { Tool, price_of_cut }
import ../state/cutting
import ../state/game
import ../state/keys
import ./shelf { Chunks }
import ./stage { Stage }

table icon_for(tool: Tool) -> icons.Drawing {
  :saw    => icons.slice
  :chisel => icons.pickaxe
  :rejoin => icons.link
  :lift   => icons.hand
}

pub view Plot() {
  live hint: Text = if game.plan.loose.is_empty() {
    "Everything is packed."
  } else if not cutting.shown_cut.is_empty() and game.shop.chalked.is_empty() {
    "His cut is lit in purple: {price_of_cut(game.plan, cutting.shown_cut)}"
  } else {
    cutting.tool.hint
  }

  <section class="panel plot" aria-label="The house">
    <header>
      <h2><span class="step">"1"</span>"Break"</h2>
      <div class="segmented" role="group" aria-label="Tools">
        for choice in Tool.all {
          <button aria-pressed={choice == cutting.tool} on.click={cutting.choose(choice)}>
            <Icon name={icon_for(choice)}/>{choice.label}
          </button>
        }
      </div>
    </header>
    <div class="lawn">
      <Stage
        id="house"
        tabindex="0"
        shapes={cutting.picture}
        label={game.job.title}
        class.is-aimed={cutting.target is not none}
        on.hover={cutting.hover(value)}
        on.drag={cutting.drag(value.dx, value.dy)}
        on.tap={cutting.tap(value)}
        on.keydown={keys.press_on_house(event)}
        on.blur={cutting.hover(none)}
      />
      <Pieces/>
    </div>
    <div class="caption">
      <p role="status" class.is-aimed={cutting.target is not none}>
        {cutting.target?.describe(game.plan) else @hint}
      </p>
      if not game.shop.chalked.is_empty() {
        <button class="primary" on.click={game.work(it => it.cut_chalked())}>
          "Break off: {price_of_cut(game.plan, game.shop.chalked)}"
        </button>
      }
    </div>
    <Chunks on.hover={cutting.hover_on_shelf(value)}/>
  </section>
}

// These float over the sky, so that the house doesn't move under the pointer when they appear.
view Pieces() {
  <ul class="pieces" aria-label="The pieces that this cut would make" aria-live="polite">
    for at, piece in cutting.pieces key at {
      <li class.fits-no-box={not piece.fits_a_box}>{piece.words}</li>
    }
  </ul>
}
