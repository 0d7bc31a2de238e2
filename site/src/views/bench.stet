// The middle panel, where chunks are turned and packed.
import icons { Icon }
import ../play/trim { Trim }
import ../rules/space { Axis }
import ../state/game
import ../state/keys
import ../state/packing
import ./shelf { BoxShop, Parcels }
import ./stage { Stage }

table turn_label(axis: Axis) -> Str {
  :z => "Spin"
  :x => "Tip"
  :y => "Roll"
}

table turn_tip(axis: Axis) -> Literal {
  :z => "Spin it round (S)"
  :x => "Tip it toward the front (T)"
  :y => "Roll it to the right (R)"
}

table turn_icon(axis: Axis) -> icons.Drawing {
  :z => icons.rotate_3d
  :x => icons.rotate_ccw_square
  :y => icons.rotate_cw
}

pub view Bench() {
  <section class="panel bench" aria-label="The packing bench">
    <header>
      <h2><span class="step">"2"</span>"Pack"</h2>
      <Parcels/>
    </header>
    <div class="worktop">
      <Stage
        id="box"
        tabindex="0"
        shapes={packing.picture}
        label="An open {packing.parcel.size.label} box with {packing.parcel.items.size.with_noun("chunk", "chunks")} in it"
        class.is-aimed={packing.target is not none}
        on.hover={packing.hover(value)}
        on.press={packing.press(value)}
        on.drag={packing.drag(value.spot, value.dx, value.dy)}
        on.tap={packing.tap(value)}
        on.keydown={keys.press_on_box(event)}
        on.blur={packing.hover(none)}
      />
      <Scales/>
      if not packing.parcel.items.is_empty() {
        <button class="small empty-box" on.click={game.work(shop => shop.empty_box())}>
          "Empty this box"
        </button>
      }
      if packing.held is not none { <Turns/> }
    </div>
    <div class="caption">
      <p role="status" class.is-aimed={packing.held is not none}>{packing.caption}</p>
      if packing.held is not none {
        <div class="row">
          if packing.offered_trim is some(offer) { <TrimButton offer={offer}/> }
          <button class="ghost" on.click={packing.put_back()}>"Put back"</button>
          <button
            id="pack"
            class="primary"
            disabled={not game.shop.can_pack()}
            on.click={packing.pack()}
          >
            "Pack it"
          </button>
        </div>
      }
    </div>
    <BoxShop/>
  </section>
}

view TrimButton(offer: Trim) {
  <button
    class="trim"
    aria-labelledby="trim-name"
    aria-describedby="trim-terms"
    disabled={offer is not :ready(_)}
    on.click={packing.trim()}
  >
    <span id="trim-name">"Trim and pack"</span>
    <small id="trim-terms" aria-live="polite">{offer.describe()}</small>
  </button>
}

// The weight of what's in the box, including the chunk that's held there.
view Scales() {
  live kilos = packing.parcel.kilos() + (packing.held?.kilos() else 0)
  live limit = packing.parcel.size.most_kilos

  <div class="scales" class.is-over={@kilos > @limit}>
    <Icon name={icons.weight}/>
    <span>"{@kilos} of {@limit} kg"</span>
    <div class="gauge"><div style.width="{min(100 * @kilos / @limit, 100)}%"></div></div>
  </div>
}

view Turns() {
  <div class="turns" role="group" aria-label="Turn the chunk">
    for axis in [Axis.z, Axis.x, Axis.y] {
      <button data-tip={turn_tip(axis)} on.click={packing.turn(axis)}>
        <Icon name={turn_icon(axis)}/>{turn_label(axis)}
      </button>
    }
    <button class="icon" aria-label="Raise" data-tip="Raise" on.click={packing.raise(1)}>
      <Icon name={icons.arrow_up}/>
    </button>
    <button class="icon" aria-label="Lower" data-tip="Lower" on.click={packing.raise(-1)}>
      <Icon name={icons.arrow_down}/>
    </button>
    <button on.click={packing.find_fit()}><Icon name={icons.wand_sparkles}/>"Find a fit"</button>
  </div>
}
