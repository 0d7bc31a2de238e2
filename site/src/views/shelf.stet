// The rows of buttons for choosing a chunk or a box.
import ../drawing/canvas { Canvas }
import ../drawing/plot_scene
import ../play/pieces { measures, size_and_weight }
import ../state/game
import ../rules/chunk { Chunk }
import ../rules/parcel { BoxSize }
import ../search/fitting { can_hold, fits_some_box }

pub view Chunks(on.hover: Int?) {
  <div class="shelf chunks" role="group" aria-label="Chunks to pack" tabindex="-1">
    for chunk in game.plan.loose key chunk.id() {
      <ChunkButton
        chunk={chunk}
        on.pointerenter={on.hover(chunk.id())}
        on.pointerleave={on.hover(none)}
      />
    }
    if game.plan.loose.is_empty() { <p class="muted">"Nothing is left on the plot."</p> }
  </div>
}

view ChunkButton(chunk: Chunk, ...button) {
  live is_held = game.shop.hand?.chunk.id() == chunk.id()

  fn toggle() {
    id = chunk.id()
    if @is_held {
      game.work(shop => shop.drop_everything())
    } else {
      game.work(shop => shop.pick_up(id))
    }
  }

  <button ... class="plain chunk" aria-pressed={@is_held} on.click={toggle()}>
    <Canvas shapes={plot_scene.thumbnail(game.plan.house, chunk)} aria-hidden="true"/>
    <span>{size_and_weight(chunk)}</span>
    if not fits_some_box(chunk) { <em>"Fits no box"</em> }
  </button>
}

// The boxes that have something in them.
pub view Parcels() {
  <div class="parcels" role="group" aria-label="Packed boxes">
    for index, parcel in game.plan.parcels key index {
      <button
        class="small"
        aria-labelledby="box-{index}-name"
        aria-describedby="box-{index}-weight"
        aria-pressed={game.shop.open == :parcel(index)}
        on.click={game.work(shop => shop.open_box(:parcel(index)))}
      >
        <span id="box-{index}-name">"{index + 1}. {parcel.size.label}"</span>
        <small id="box-{index}-weight">"{parcel.kilos()} of {parcel.size.most_kilos} kg"</small>
      </button>
    }
  </div>
}

pub view BoxShop() {
  live held: Chunk? = game.shop.hand?.chunk

  <div class="shelf stamps" role="group" aria-label="Start a new box">
    for size in BoxSize.all {
      <button
        class="plain stamp stamp-{size.name}"
        class.is-too-small={@held is some(chunk) and not can_hold(size, chunk)}
        aria-pressed={game.shop.open == :new_box(size)}
        on.click={game.work(shop => shop.open_box(:new_box(size)))}
      >
        <span>"New {size.label.lower_ascii()}"</span>
        <b>"${size.postage}"</b>
        <small>"{measures(size.inside)}, {size.most_kilos} kg"</small>
      </button>
    }
  </div>
}
