// Start over and Reopen each begin an attempt at a house. An attempt's number is drawn at random,
// since a tab's steps to undo may outlast the save, and a new save mustn't use their numbers again.
import json { Json }
import ../rules/plan { Plan }

// A plan, and the number of the attempt that it's part of.
pub data Work { plan: Plan, attempt: Int = 0 }

// `helped` has the mark of every attempt so far, since Undo in some tab may still go back to it.
pub data Attempts { current: Int, helped: Map<Int, Bool> } where helped.has(current)

pub Attempts is Json {
  version = 2

  fn upgrade(take old: CountedAttempts) -> Attempts {
    var helped = Map<Int, Bool>()
    for attempt, is_helped in old.helped { helped[attempt] = is_helped }
    if helped.has(old.current) {
      Attempts { current: old.current, helped }
    } else {
      unknown_attempts
    }
  }
}

// Older saves numbered a house's attempts from 0.
data CountedAttempts { current: Int, helped: List<Bool> }
pub CountedAttempts is Json

pub fn Attempts.new(attempt: Int, is_helped: Bool = false) -> Attempts {
  var helped = Map<Int, Bool>()
  helped[attempt] = is_helped
  Attempts { current: attempt, helped }
}

// An attempt whose mark has been lost can't be shown to be the player's own. No other attempt has
// its number.
pub const unknown_attempts = Attempts(-1, is_helped: true)

pub fn Attempts.is_helped(self, attempt: Int) -> Bool { @helped.get(attempt) == true }

// Makes this the current attempt. It keeps any mark that it has here already.
pub fn Attempts.go_to(edit self, attempt: Int, is_helped: Bool) {
  @helped[attempt] = is_helped or @is_helped(attempt)
  @current = attempt
}
