// Start over and Reopen each begin an attempt at a house. A house's attempts are numbered from 0.
import json { Json }
import ../rules/plan { Plan }

// A plan, and the number of the attempt that it's part of.
pub data Work { plan: Plan, attempt: Int = 0 }

// `helped` has the mark of every attempt so far, since Undo in some tab may still go back to it.
pub data Attempts is Json { current: Int, helped: List<Bool> }

pub const first_attempt = Attempts { current: 0, helped: [false] }

// An attempt whose mark has been lost can't be shown to be the player's own.
pub const unknown_attempts = Attempts { current: 0, helped: [true] }

pub fn Attempts.is_helped(self, attempt: Int) -> Bool {
  not (0 <= attempt < @helped.size) or @helped[attempt]
}

pub fn Attempts.and_another(self) -> Attempts { Attempts { ..self, helped: @helped + [false] } }

pub fn Attempts.newest(self) -> Int { @helped.size - 1 }
