// The "With help" marks of one house. The save keeps them, and each tab has a copy of its own.
import json { Json }

// Whether each attempt was helped, by its number. Nothing is ever removed, so the attempts stay in
// the order in which they were first noted.
pub type Marks = distinct Map<Int, Bool>

pub Marks is Json

pub const no_marks = Marks(Map())

pub fn Marks.knows(self, attempt: Int) -> Bool { @value.has(attempt) }

pub fn Marks.is_helped(self, attempt: Int) -> Bool { @value.get(attempt) == true }

pub fn Marks.oldest(self) -> Int? { @value.keys().first() }

// An attempt that's marked already stays so.
pub fn Marks.note(edit self, attempt: Int, is_helped: Bool) {
  @value[attempt] = is_helped or @is_helped(attempt)
}

pub fn Marks.take_in(edit self, other: Marks) {
  for attempt, is_helped in other.value { @note(attempt, is_helped) }
}
