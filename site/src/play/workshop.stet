// All that the player has done to one house, and is in the middle of doing.
import extra/undo
import ../rules/bill { bill_for }
import ../rules/chunk { Chunk }
import ../rules/parcel { Packed, Parcel }
import ../rules/plan { Destination, Plan, is_trimmed }
import ../rules/quote { Move, Quote, after }
import ../rules/shipment { Shipment }
import ./attempts { Attempts, Work }
import ./hand { Hand }
import ./marks { Marks, no_marks }
import ./trim { Trim, costs_its_price, postage_for }

pub type Workshop {
  pub readonly plan: Plan,
  pub readonly attempt: Int,
  // The loose bricks that are chalked for the chisel.
  pub readonly chalked: List<Int> = [],
  // The box that's open on the bench. A new one costs nothing until something is packed in it.
  pub readonly open: Destination,
  pub readonly hand: Hand? = none,
  // The postmaster's move. It outlasts a change of tool, so that it can be copied by hand.
  pub readonly shown: Move? = none,
  history: undo.History<Work> = undo.History<Work>.new(),
  // This tab's copy of the save's marks, which the steps to undo need even once the save has lost
  // them. Help is marked in the save first, and comes here only through `take_in_marks`.
  marks: Marks = no_marks,
}
  claim @history.max_steps > 0

pub fn Workshop.new(plan: Plan, attempt: Int = 0) -> Workshop {
  Workshop { plan, attempt, open: first_box(plan) }
}

pub fn Workshop.work(self) -> Work { Work { plan: @plan, attempt: @attempt } }

pub fn Workshop.is_helped(self) -> Bool { @marks.is_helped(@attempt) }

fn first_box(plan: Plan) -> Destination {
  if plan.parcels.is_empty() { :new_box(:crate) } else { :parcel(0) }
}

// Every move comes through here, so each is one step to undo.
fn Workshop.change(edit self, make_change: fn(edit Plan)) {
  var work = @work()
  @history.change(edit work, it => make_change(edit it.plan))
  @take_up(work)
}

// What was chalked or held may be gone from the new plan, and so may the box that was open.
fn Workshop.take_up(edit self, work: Work) {
  @open = same_box(@parcel(), @plan, work.plan)
  (@plan, @attempt) = (work.plan, work.attempt)
  @clear_up()
}

// Finds one of a plan's boxes in the next, or else gives a new one of its size. A box's number may
// change, so it's known by the first of its chunks that was packed already.
fn same_box(box: Parcel, plan: Plan, next: Plan) -> Destination {
  // It's never swapped for a box of another size, or for one that has none of its chunks.
  claim next.parcel_at(result) is some(open)
    and open.size == box.size
    and (open.items.is_empty() or any item in open.items { holds(box, item.chunk) })

  for index, parcel in next.parcels {
    first =
      parcel.items.first_where(item => plan.parcels.any(it => holds(it, item.chunk))) else continue
    if parcel.size == box.size and holds(box, first.chunk) { return :parcel(index) }
  }

  :new_box(box.size)
}

fn holds(box: Parcel, chunk: Chunk) -> Bool { box.items.any(item => item.chunk == chunk) }

pub fn Workshop.drop_everything(edit self) { (@chalked, @hand) = ([], none) }

pub fn Workshop.clear_up(edit self) {
  @drop_everything()
  @shown = none
}

pub fn Workshop.cut(edit self, ids: [Int]) { @change(it => it.break_off(ids)) }

pub fn Workshop.rejoin(edit self, ids: [Int]) { @change(it => it.rejoin(ids)) }

pub fn Workshop.toggle_chalk(edit self, id: Int) {
  if @chalked.has(id) { @chalked.retain(other => other != id) } else { @chalked.push(id) }
}

pub fn Workshop.cut_chalked(edit self) { @cut(copy @chalked) }

pub fn Workshop.parcel(self) -> Parcel {
  @plan.parcel_at(@open) else panic("the open box has gone")
}

pub fn Workshop.open_box(edit self, destination: Destination) {
  if destination == @open or @plan.parcel_at(destination) is none { return }
  @open = destination
  @handle((edit hand, parcel) => hand.settle(parcel))
}

// Moves or turns the chunk that's held, if there is one.
pub fn Workshop.handle(edit self, move: fn(edit Hand, Parcel)) {
  parcel = @parcel()
  if edit @hand is some(hand) { move(edit hand, parcel) }
}

// Picks up the loose chunk that has this brick.
pub fn Workshop.pick_up(edit self, id: Int) {
  chunk = @plan.loose_chunk_with(id) else return
  (@chalked, @hand) = ([], Hand { chunk })
  @handle((edit hand, parcel) => hand.settle(parcel))
}

// Unpacks the chunk that has this brick from the open box, and holds it just where it lay.
pub fn Workshop.take_out(edit self, id: Int) {
  item = @parcel().items.first_where(it => it.chunk.has(id)) else return
  @change(it => it.unpack(id))
  @hand = Hand.holding(item)
}

pub fn Workshop.can_pack(self) -> Bool {
  @hand is some(hand) and @parcel().misfit(hand.item()) is none
}

pub fn Workshop.pack(edit self) {
  item = @hand?.item() else return
  var next = copy @plan
  if next.pack(item.chunk.id(), @open, item.pose) { @keep_packing(next) }
}

pub fn Workshop.offered_trim(self) -> Trim? { Trim.of(@plan, @parcel(), try @hand) }

pub fn Workshop.trim(edit self) {
  claim @attempt == old @attempt
  claim if (old self).offered_trim() is some(:ready(terms)) {
    old @hand is some(hand)
      and is_trimmed(old @plan, hand.item(), terms.off, old @open, @plan)
      and @hand is none
  } else {
    identical(self, old self)
  }

  // It adds just the price that it gave, and the postage of a new box. One Undo takes it all back.
  claim if (old self).offered_trim() is some(:ready(terms)) {
    bill_for(@plan).total == bill_for(old @plan).total + terms.price + postage_for(old @open)
      and bill_for(@plan).broken_joints == bill_for(old @plan).broken_joints + terms.joints
      and undone(self) == (old self).work()
  }

  (some(item), some(:ready(terms))) = (@hand?.item(), @offered_trim()) else return
  var next = copy @plan
  if not next.trim(item, terms.off, @open) { panic("a trim that was offered doesn't fit") }
  proof costs_its_price(@plan, item, terms.off, @open, next)
  @keep_packing(next)
}

// Goes on to a plan in which something has gone into the open box, which stays open.
fn Workshop.keep_packing(edit self, next: Plan) {
  claim @attempt == old @attempt and @hand is none
  claim identical(@plan, next)
  claim if next != old @plan { undone(self) == (old self).work() }

  @change(it => it = copy next)
  if @open is :new_box(_) { @open = :parcel(Size(@plan.parcels.size - 1)) }
}

pub fn Workshop.empty_box(edit self) {
  :parcel(index) = copy @open else return
  @change(it => it.unpack_parcel(index))
}

// A chunk that he would pack is held just where it goes.
pub fn Workshop.show(edit self, move: Move) {
  @shown = move
  if move is :pack(id, destination, pose) and @plan.loose_chunk_with(id) is some(chunk) {
    (@chalked, @open, @hand) = ([], destination, Hand.holding(Packed { chunk, pose }))
  }
}

pub fn Workshop.make(edit self, move: Move) {
  @change(it => it = after(it, move))
  @open_box_of(move)
}

pub fn Workshop.finish(edit self, quote: Quote) {
  require quote.work == @plan

  @change(it => it = quote.packing.plan)
  if quote.moves.last() is some(move) { @open_box_of(move) }
}

// Opens the box that a move has just packed something in.
fn Workshop.open_box_of(edit self, move: Move) {
  match move {
    :pack(_, :parcel(index), _) => @open_box(:parcel(index))
    :pack(_, :new_box(_), _) => @open_box(:parcel(Size(@plan.parcels.size - 1)))
    :cut(_) => {}
  }
}

// Going to another attempt is only a step to undo if there's something to see: other work, or
// another mark.
fn Workshop.replace_work(edit self, next: Work) {
  if next.plan != @plan or @marks.is_helped(next.attempt) != @is_helped() {
    @history.record(@work())
    @take_up(next)
  } else {
    @attempt = next.attempt
  }
}

// A workshop takes in the save's marks when it's made from the save, and then whenever they change:
// by `catch_up` while it's open, and by this alone while it's put aside.
pub fn Workshop.take_in_marks(edit self, saved: Attempts) {
  // Whatever the save says, no mark is lost, and none is made up.
  claim every attempt: Int {
    @marks.is_helped(attempt) == ((old @marks).is_helped(attempt) or saved.marks.is_helped(attempt))
  }

  @marks.take_in(saved.marks)
}

pub fn Workshop.from_save(plan: Plan, saved: Attempts) -> Workshop {
  var shop = Workshop(plan, attempt: saved.current)
  shop.take_in_marks(saved)
  shop
}

// Goes on to the work that's saved. If the save has no attempt at this house, `new_attempt` begins.
pub fn Workshop.catch_up(edit self, plan: Plan, saved: Attempts?, new_attempt: Int) {
  if saved is some(attempts) {
    @take_in_marks(attempts)

    // Each tab draws its own number for an untouched house. If this one's was never saved, another
    // tab began the work, and the untouched house belongs to the attempt that it began.
    if not @marks.knows(@attempt) { @attempt = attempts.first() }
  }

  @replace_work(Work { plan, attempt: saved?.current else new_attempt })
}

pub fn Workshop.start_over(edit self, new_attempt: Int) {
  @replace_work(Work { plan: Plan(copy @plan.house), attempt: new_attempt })
  @drop_everything()
}

pub fn Workshop.reopen(edit self, best: Shipment, new_attempt: Int) {
  @replace_work(Work { plan: best.plan, attempt: new_attempt })
  @open = first_box(@plan)
}

pub fn Workshop.can_undo(self) -> Bool { @history.can_undo() }
pub fn Workshop.can_redo(self) -> Bool { @history.can_redo() }

pub fn Workshop.undo(edit self) {
  var work = @work()
  if @history.undo(edit work) { @take_up(work) }
}

// The work that Undo would bring back. A claim can't make a call that edits, so it calls this.
fn undone(take shop: Workshop) -> Work {
  shop.undo()
  shop.work()
}

pub fn Workshop.redo(edit self) {
  var work = @work()
  if @history.redo(edit work) { @take_up(work) }
}
