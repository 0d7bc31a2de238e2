// The packing bench: what it shows, and what the pointer and the keys do there.
import widgets/toasts
import ../drawing/bench_scene
import ../drawing/facet { Highlight, brick_at, facets_of, seen_through }
import ../drawing/mesh { mesh_of }
import ../drawing/placement { Placement, eased }
import ../drawing/plot_scene { aim_color, shown_color }
import ../drawing/vector { Spot, Vector, center_of, up }
import ../play/hand { Hand }
import ../play/pointing { Pointing }
import ../rules/chunk { Chunk }
import ../rules/parcel { Parcel }
import ../rules/space { Axis, Point }
import ../search/fitting { fits_some_box }
import ./game
import ./quotes

// Where a drag of the held chunk began, and where its corner was then.
data Grip { place: Vector, corner: Point }

var orbit = bench_scene.first_orbit
var pointing = Pointing.nowhere
var grip: Grip? = none

// The held chunk's id and where it's drawn, which trails a little behind where it really is.
var drawn: (Int, Placement)? = none
var drawn_depth = 0.0

pub live parcel = game.shop.parcel()
live hand = game.shop.hand
pub live held: Chunk? = @hand?.chunk
pub live offered_trim = game.shop.offered_trim()
live camera = bench_scene.camera_for(@parcel.size, @held, @orbit, depth: @drawn_depth)

live packed_meshes = @parcel.items.map(item => (mesh_of(game.plan.house, item.chunk), item.pose))

live packed_facets =
  @packed_meshes.flat_map(((mesh, pose)) => facets_of(mesh, @camera, placement: Placement.of(pose)))

live held_mesh = if @held is some(chunk) { mesh_of(game.plan.house, chunk) } else { [] }

live held_facets = if @drawn is some((id, placement)) and @held?.id() == id {
  facets_of(@held_mesh, @camera, placement: placement)
} else {
  []
}

// The packed chunk that a click or Enter would take out.
pub live target: Chunk? = match @pointing {
  :at(spot) if @hand is none => packed_chunk_at(spot)
  :nth(n) if @hand is none => @parcel.items.get(n)?.chunk
  else => none
}

// What's already packed is dimmed while a chunk is held, so that the held one stands out.
live highlight = if @hand is none {
  Highlight { bricks: @target?.ids() else [], color: aim_color }
} else {
  Highlight {
    bricks: @parcel.items.flat_map(item => item.chunk.ids()),
    color: bench_scene.dim_color,
  }
}

live tinted: List<Int> = @hand?.tinted(@parcel) else []

// The postmaster may put a chunk where others shut it in.
live glow = if quotes.shown_move is some(:pack(_, _, _)) {
  seen_through(@packed_facets + @held_facets, @held_facets, shown_color)
} else {
  []
}

pub live picture = bench_scene.picture(
  @parcel.size,
  @camera,
  @packed_facets,
  @held_facets,
  @tinted,
  highlights: [@highlight],
  glow: @glow,
)

pub live caption: Text = match @hand {
  some(it) => match @parcel.misfit(it.item()) {
    none => "It fits."
    some(:too_heavy) if @offered_trim is some(:ready(terms)) =>
      "The rest would weigh {terms.kilos_left} kg."
    some(:too_heavy) =>
      "Too heavy by {@parcel.kilos() + it.chunk.kilos() - @parcel.size.most_kilos} kg."
    some(:sticks_out) => "It sticks out."
    some(:collides) => "It runs into another chunk."
  }
  none if @target is not none and @pointing is :nth(n) =>
    "Press Enter to take out chunk {n + 1} of {@parcel.items.size}."
  none if @target is not none => "Click to take this chunk out."
  none if game.plan.loose.is_empty() => "Every brick is packed. Mail it, or repack for less."
  none if not game.plan.loose.any(fits_some_box) =>
    "Nothing on the plot fits a box yet. Cut it smaller."
  none => "Pick up a chunk from under the house, and turn it to fit."
}

fn packed_chunk_at(spot: Spot) -> Chunk? {
  id = try brick_at(@packed_facets, spot)
  @parcel.items.first_where(item => item.chunk.has(id))?.chunk
}

const glide_ms = 170.0

task glide {
  restart on @hand

  now_held = copy @hand else {
    (@drawn, @drawn_depth) = (none, 0.0)
    return
  }

  (id, pivot) = (now_held.chunk.id(), center_of(now_held.chunk.bounds()))
  to = Placement.of(now_held.item().pose)
  from = if @drawn is some((last_id, last)) and last_id == id { copy last } else { to.shifted(up) }
  (from_depth, to_depth) = (copy @drawn_depth, F64(now_held.depth()))

  @drawn = (id, from)
  start = await Window.next_frame()
  var share = 0.0
  while share < 1.0 {
    share = eased(await Window.next_frame(), start, start + glide_ms)
    @drawn = (id, from.toward(to, pivot, share))
    @drawn_depth = from_depth + (to_depth - from_depth) * share
  }
}

fn is_on_held(spot: Spot) -> Bool { brick_at(@held_facets, spot) is not none }

pub fn hover(spot: Spot?) {
  @pointing = if spot is some(it) { :at(it) } else { :nowhere }
}

pub fn step(by: Int) { @pointing.step(by, @parcel.items.size) }

pub fn take_out_target() {
  id = @target?.id() else return
  @pointing = :nowhere
  game.work(shop => shop.take_out(id))
}

pub fn press(spot: Spot) {
  @grip = none
  if @hand is some(it) and is_on_held(spot) {
    @grip = Grip { place: @camera.place_at(spot, 0.0), corner: it.corner }
  }
}

pub fn drag(spot: Spot, dx: F64, dy: F64) {
  from = copy @grip else {
    @orbit.drag(dx, dy)
    return
  }

  slide_to(Vector.of(from.corner) + @camera.place_at(spot, 0.0) - from.place)
}

pub fn walk(dx: F64, dy: F64) { @orbit.drag(dx, dy) }

fn slide_to(corner: Vector) {
  (x, y) = (corner.x.round().to_int_clamped(), corner.y.round().to_int_clamped())
  move((edit it, box) => it.slide_to(x, y, box))
}

pub fn tap(spot: Spot) {
  @pointing = :nowhere
  match copy @hand {
    some(_) if is_on_held(spot) => pack()
    some(it) => slide_to(@camera.place_at(spot, 0.0) - Vector.of(it.size()) / 2.0)
    none => {
      id = packed_chunk_at(spot)?.id() else return
      game.work(shop => shop.take_out(id))
    }
  }
}

fn move(change: fn(edit Hand, Parcel)) { game.work(shop => shop.handle(change)) }

pub fn turn(axis: Axis) { move((edit it, box) => it.turn_about(axis, box)) }

pub fn raise(by: Int) { move((edit it, box) => it.raise(by, box)) }

// Moves the held chunk one cell, along whichever of the box's sides is nearest to that way on
// screen.
pub fn nudge(rightward: F64, away: F64) {
  corner = @hand?.corner else return
  way = @camera.right * rightward + up.cross(@camera.right) * away
  one_cell = if way.x.abs() > way.y.abs() {
    Vector { x: way.x.sign() }
  } else {
    Vector { y: way.y.sign() }
  }

  slide_to(Vector.of(corner) + one_cell)
}

pub fn find_fit() {
  move((edit it, box) => _ = it.find_fit(box))
  if @hand is not none and not game.shop.can_pack() {
    toasts.show("It won't go in this box any way round. Try another box, or cut it smaller.")
  }
}

pub fn pack() { game.work(shop => shop.pack()) }

pub fn trim() { game.work(shop => shop.trim()) }

pub fn put_back() { game.work(shop => shop.drop_everything()) }
