// All that the player has done to one house, and is in the middle of doing.
import extra/undo
import ../rules/plan { Plan }

pub type Workshop {
  pub readonly plan: Plan,
  // The loose bricks that are chalked for the chisel.
  pub readonly marked: List<Int> = [],
  history: undo.History<Plan> = undo.History<Plan>.new(),
}

pub fn Workshop.new(plan: Plan) -> Workshop { Workshop { plan } }

// Every change to the plan comes through here, so each is one step to undo.
fn Workshop.change(edit self, make_change: fn(edit Plan)) {
  @history.change(edit @plan, make_change)
  @drop_everything()
}

pub fn Workshop.drop_everything(edit self) { @marked = [] }

pub fn Workshop.cut(edit self, ids: [Int]) { @change(it => it.break_off(ids)) }

pub fn Workshop.rejoin(edit self, ids: [Int]) { @change(it => it.rejoin(ids)) }

pub fn Workshop.toggle_mark(edit self, id: Int) {
  if @marked.has(id) { @marked.retain(other => other != id) } else { @marked.push(id) }
}

pub fn Workshop.cut_marked(edit self) { @cut(copy @marked) }

pub fn Workshop.start_over(edit self) { @change(it => it = Plan(it.house)) }

pub fn Workshop.can_undo(self) -> Bool { @history.can_undo() }
pub fn Workshop.can_redo(self) -> Bool { @history.can_redo() }

pub fn Workshop.undo(edit self) {
  if @history.undo(edit @plan) { @drop_everything() }
}

pub fn Workshop.redo(edit self) {
  if @history.redo(edit @plan) { @drop_everything() }
}
