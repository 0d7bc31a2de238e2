// Start over and Reopen each begin an attempt at a house. An attempt's number is drawn at random,
// since a tab's steps to undo may outlast the save, and a new save mustn't use their numbers again.
import json { Json }
import ../rules/plan { Plan }
import ./marks { Marks, no_marks }

// A plan, and the number of the attempt that it's part of.
pub data Work { plan: Plan, attempt: Int = 0 }

// `marks` has every attempt so far, since Undo in some tab may still go back to it.
pub data Attempts { current: Int, marks: Marks } where marks.knows(current)

pub Attempts is Json {
  version = 2
  marks as "helped"

  fn upgrade(take old: CountedAttempts) -> Attempts {
    var helped = Map<Int, Bool>()
    for attempt, is_helped in old.helped { helped[attempt] = is_helped }
    if helped.has(old.current) {
      Attempts { current: old.current, marks: Marks(helped) }
    } else {
      unknown_attempts
    }
  }
}

// Older saves numbered a house's attempts from 0.
data CountedAttempts { current: Int, helped: List<Bool> }
pub CountedAttempts is Json

pub fn Attempts.new(attempt: Int, is_helped: Bool = false) -> Attempts {
  var marks = no_marks
  marks.note(attempt, is_helped)
  Attempts { current: attempt, marks }
}

// An attempt whose mark has been lost can't be shown to be the player's own. No other attempt has
// its number.
pub const unknown_attempts = Attempts(-1, is_helped: true)

// The attempt that the house's saved work began with. `Notes` makes a house's attempts from that
// one, before it goes on to any other, and the marks keep their order.
pub fn Attempts.first(self) -> Int {
  @marks.oldest() else panic("the current attempt has no mark")
}

// Makes this the current attempt. It keeps any mark that it has here already.
pub fn Attempts.go_to(edit self, attempt: Int, is_helped: Bool) {
  @marks.note(attempt, is_helped)
  @current = attempt
}
