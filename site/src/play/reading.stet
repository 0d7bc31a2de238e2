// Reads the browser's text, which may have been damaged. Each house's work, each house's best and
// the choice of house stand alone, so damage to one costs no other.
import json { Json }
import ../rules/catalog { Job }
import ../rules/plan_note { PlanNote }
import ../rules/quote_note { QuoteNote }
import ./attempts { Attempts, unknown_attempts }
import ./loss { Loss }
import ./notes { Notes }

// Returns none if any of the text is damaged.
pub fn read_intact(text: Str) -> Notes? { json.try_decode<Notes>(text) }

pub fn read_notes(text: Str) -> Notes {
  if read_intact(text) is some(intact) { return intact }

  var notes = Notes {
    job: written_at(text, ["job"]).decode<Job>() else :cottage,
    lost: written_at(text, ["lost"]).decode<List<Loss>>() else [],
  }

  for entry in Loss.all() {
    written = written_at(text, [entry.kind.field, entry.house.name])
    if written.decode<PlanNote>() is some(note) {
      edit kept = if entry.kind == :work { notes.under_way } else { notes.best }
      kept[entry.house.name] = note
    } else if written is not :absent {
      notes.lost.push(entry)
    }
  }

  // A save from before there were marks has no such part, and its work is unhelped.
  has_marks = written_at(text, ["attempts"]) is :found(_)
  for job in Job.all {
    written = written_at(text, ["attempts", job.name])
    if written.attempts() is some(attempts) {
      notes.attempts[job.name] = attempts
    } else if has_marks and written is not :absent and notes.under_way.has(job.name) {
      notes.attempts[job.name] = unknown_attempts
    }

    // A damaged quote is no loss, since he can be asked again.
    if written_at(text, ["quotes", job.name]).decode<QuoteNote>() is some(quote) {
      notes.quotes[job.name] = quote
    }
  }

  notes
}

// What's at one place in a save. It's unknown if the part that would hold it is damaged.
type Written = found(Text) | absent | unknown

fn Written.decode<T: Json>(self) -> T? {
  if self is :found(text) { json.try_decode<T>(text) } else { none }
}

// These have had two forms, which are only told apart inside the notes.
fn Written.attempts(self) -> Attempts? {
  :found(text) = self else return none
  json.try_decode<Notes>(`{"attempts":{"house":` + text + "}}")?.attempts.get("house")
}

fn written_at(text: Str, path: [Str]) -> Written {
  doc = json.parse(text) catch _ { return search(text, path) }
  var node = doc.root()
  for name in path {
    if node.as_object() is none { return :unknown }
    node = node.get(name) else return :absent
  }

  :found(node.json())
}

// The names in a save's outermost object, and in the ones inside that. No note has any of them.
const names_at_depth: List<List<Text>> = [
  ["job", "attempts", "under_way", "best", "lost", "quotes"],
  Job.all.map(job => Text(job.name)),
]

// In garbled text the brackets can't be trusted, so each part runs from its name to the next one.
fn search(text: Str, path: [Str]) -> Written {
  var part = text
  for depth, name in path {
    part = part.cut_text(label(name)).1 else {
      return if is_object(first_value(part)) { :absent } else { :unknown }
    }

    for other in names_at_depth[depth] { part = part.cut_text(label(other)).0 }
  }

  :found(first_value(part))
}

fn label(name: Str) -> Text { "\"{name}\":" }

fn is_object(text: Str) -> Bool { json.try_decode<Map<Text, json.RawJson>>(text) is not none }

// The text up to where its first value ends. No string in a save has a comma or a bracket.
fn first_value(text: Str) -> Str {
  var depth = 0
  for at, byte in text.bytes {
    if depth == 0 and byte is ',' | '}' | ']' { return text[..at] }
    if byte is '{' | '[' { depth += 1 }
    if byte is '}' | ']' { depth -= 1 }
  }

  text
}
