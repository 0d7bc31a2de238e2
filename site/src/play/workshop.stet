// All that the player has done to one house, and is in the middle of doing.
import extra/undo
import ../rules/parcel { BoxSize, Parcel }
import ../rules/plan { Destination, Plan }
import ../rules/shipment { Shipment }
import ./hand { Hand }

pub type Workshop {
  pub readonly plan: Plan,
  // The loose bricks that are chalked for the chisel.
  pub readonly marked: List<Int> = [],
  // The box that's open on the bench. A new one costs nothing until something is packed in it.
  pub readonly open: Destination,
  pub readonly hand: Hand? = none,
  history: undo.History<Plan> = undo.History<Plan>.new(),
}

pub fn Workshop.new(plan: Plan) -> Workshop { Workshop { plan, open: first_box(plan) } }

fn first_box(plan: Plan) -> Destination {
  if plan.parcels.is_empty() { :new_box(:crate) } else { :parcel(0) }
}

// Every change to the plan comes through here, so each is one step to undo.
fn Workshop.change(edit self, make_change: fn(edit Plan)) {
  size = @parcel().size
  @history.change(edit @plan, make_change)
  @tidy_up(size)
}

// What was marked or held may be gone from the new plan, and so may the box that was open.
fn Workshop.tidy_up(edit self, open_size: BoxSize) {
  @drop_everything()
  if @plan.parcel_at(@open) is none { @open = :new_box(open_size) }
}

pub fn Workshop.drop_everything(edit self) { (@marked, @hand) = ([], none) }

pub fn Workshop.cut(edit self, ids: [Int]) { @change(it => it.break_off(ids)) }

pub fn Workshop.rejoin(edit self, ids: [Int]) { @change(it => it.rejoin(ids)) }

pub fn Workshop.toggle_mark(edit self, id: Int) {
  if @marked.has(id) { @marked.retain(other => other != id) } else { @marked.push(id) }
}

pub fn Workshop.cut_marked(edit self) { @cut(copy @marked) }

pub fn Workshop.parcel(self) -> Parcel {
  @plan.parcel_at(@open) else panic("the open box has gone")
}

pub fn Workshop.open_box(edit self, destination: Destination) {
  if destination == @open or @plan.parcel_at(destination) is none { return }
  @open = destination
  @handle((edit hand, parcel) => hand.settle(parcel))
}

// Moves or turns the chunk that's held, if there is one.
pub fn Workshop.handle(edit self, move: fn(edit Hand, Parcel)) {
  parcel = @parcel()
  if edit @hand is some(hand) { move(edit hand, parcel) }
}

// Picks up the loose chunk that has this brick.
pub fn Workshop.pick_up(edit self, id: Int) {
  chunk = @plan.loose_chunk_with(id) else return
  (@marked, @hand) = ([], Hand { chunk })
  @handle((edit hand, parcel) => hand.settle(parcel))
}

// Unpacks the chunk that has this brick from the open box, and holds it just where it lay.
pub fn Workshop.take_out(edit self, id: Int) {
  parcel = @parcel()
  item = parcel.items.first_where(it => it.chunk.has(id)) else return
  @change(it => it.unpack(id))
  if parcel.items.size == 1 { @open = :new_box(parcel.size) }
  @hand = Hand.holding(item)
}

pub fn Workshop.can_pack(self) -> Bool {
  @hand is some(hand) and @parcel().misfit(hand.item()) is none
}

pub fn Workshop.pack(edit self) {
  item = @hand?.item() else return
  var next = copy @plan
  if not next.pack(item.chunk.id(), @open, item.pose) { return }
  @replace_plan(next)
  if @open is :new_box(_) { @open = :parcel(Size(@plan.parcels.size - 1)) }
}

pub fn Workshop.empty_box(edit self) {
  :parcel(index) = copy @open else return
  @open = :new_box(@parcel().size)
  @change(it => it.unpack_parcel(index))
}

pub fn Workshop.replace_plan(edit self, plan: Plan) { @change(it => it = plan) }

pub fn Workshop.start_over(edit self) { @replace_plan(Plan(copy @plan.house)) }

pub fn Workshop.reopen(edit self, best: Shipment) {
  @replace_plan(best.plan)
  @open = first_box(@plan)
}

pub fn Workshop.can_undo(self) -> Bool { @history.can_undo() }
pub fn Workshop.can_redo(self) -> Bool { @history.can_redo() }

pub fn Workshop.undo(edit self) {
  size = @parcel().size
  if @history.undo(edit @plan) { @tidy_up(size) }
}

pub fn Workshop.redo(edit self) {
  size = @parcel().size
  if @history.redo(edit @plan) { @tidy_up(size) }
}
