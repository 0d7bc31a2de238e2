// Reads the browser's text, which may have been damaged. Each house's work, each house's best and
// the choice of house stand alone, so damage to one costs no other.
import json { Json }
import ../rules/catalog { Job }
import ../rules/plan_note { PlanNote, note_of }
import ../rules/quote_note { QuoteNote }
import ./attempts { Attempts, unknown_attempts }
import ./loss { Loss }
import ./notes { Notes }

// A work or a best is damaged unless it's just what the page would write for a legal packing.
pub fn read_notes(text: Str) -> Notes {
  var notes = read_entries(text)
  for entry in Loss.all() {
    edit kept = if entry.kind == :work { notes.under_way } else { notes.best }
    note = copy kept.get(entry.house.name) else continue
    plan = note.restore(entry.house.house())
    if note_of(plan) == note and (entry.kind == :work or plan.loose.is_empty()) { continue }
    if entry.kind == :work {
      kept[entry.house.name] = note_of(plan)
    } else {
      _ = kept.swap_remove(entry.house.name)
    }

    if not notes.lost.has(entry) { notes.lost.push(entry) }
  }

  notes
}

pub fn is_damaged(text: Str) -> Bool { decode_exactly<Notes>(text) != read_notes(text) }

// It's none if the text has a name that doesn't belong there.
fn decode_exactly<T: Json + Owned>(text: Str) -> T? {
  json.decode_strict<T>(text) catch _ { return none }
}

// The entries as they're written, before the rules have seen them.
fn read_entries(text: Str) -> Notes {
  if decode_exactly<Notes>(text) is some(intact)
      and are_known(intact.attempts.keys() + intact.under_way.keys() + intact.best.keys(), 1) {
    return intact
  }

  var notes = Notes {
    job: written_at(text, ["job"]).decode<Job>() else :cottage,
    lost: written_at(text, ["lost"]).decode<List<Loss>>() else [],
  }

  for entry in Loss.all() {
    written = written_at(text, [entry.kind.field, entry.house.name])
    if written is :found(found) and decode_exactly<PlanNote>(found) is some(note) {
      edit kept = if entry.kind == :work { notes.under_way } else { notes.best }
      kept[entry.house.name] = note
    } else if written is not :absent {
      notes.lost.push(entry)

      // Work that has a wrong name in it keeps what it can.
      if entry.kind == :work and written.decode<PlanNote>() is some(rest) {
        notes.under_way[entry.house.name] = rest
      }
    }
  }

  may_have_marks = not is_from_before_marks(text)
  for job in Job.all {
    written = written_at(text, ["attempts", job.name])
    if written.attempts() is some(attempts) {
      notes.attempts[job.name] = attempts
    } else if may_have_marks and written is not :absent and notes.under_way.has(job.name) {
      notes.attempts[job.name] = unknown_attempts
    }

    // A damaged quote is no loss, since he can be asked again.
    if written_at(text, ["quotes", job.name]).decode<QuoteNote>() is some(quote) {
      notes.quotes[job.name] = quote
    }
  }

  notes
}

// Those went straight from the choice of house to the work, and had no quotes. So damage further on
// puts no mark in doubt.
fn is_from_before_marks(text: Str) -> Bool {
  Job.all.any(job => text.starts_with("\{{label("job")}\"{job.name}\",{label("under_way")}"))
    and not text.contains(label("quotes"))
}

// What's at one place in a save. If nothing is found, it's only absent where the part that would
// hold it is whole, since it may be there under a wrong name.
type Written = found(Text) | absent | unknown

fn Written.decode<T: Json>(self) -> T? {
  if self is :found(text) { json.try_decode<T>(text) } else { none }
}

// These have had two forms, which are only told apart inside the notes.
fn Written.attempts(self) -> Attempts? {
  :found(text) = self else return none
  json.try_decode<Notes>(`{"attempts":{"house":` + text + "}}")?.attempts.get("house")
}

fn written_at(text: Str, path: [Str]) -> Written {
  doc = json.parse(text) catch _ { return search(text, path) }
  var node = doc.root()
  for depth, name in path {
    node = node.get(name) else return if is_whole(node.json(), depth) { :absent } else { :unknown }
  }

  :found(node.json())
}

// The names in a save's outermost object, and in the ones inside that. No note has any of them.
const names_at_depth: List<List<Text>> = [
  ["job", "attempts", "under_way", "best", "lost", "quotes"],
  Job.all.map(job => Text(job.name)),
]

// In garbled text the brackets can't be trusted, so each part runs from its name to the next one.
fn search(text: Str, path: [Str]) -> Written {
  var part = text
  for depth, name in path {
    value = first_value(part)
    (before, some(after)) = part.cut_text(label(name)) else {
      return if is_whole(value, depth) { :absent } else { :unknown }
    }

    // What lies past the end of a whole part may belong to the next one, whose name is garbled.
    goes_on = names_at_depth[depth].any(it => part[value.size..].starts_with(",{label(it)}"))
    if before.size >= value.size and is_whole(value, depth) and not goes_on { return :unknown }
    part = after
    for other in names_at_depth[depth] { part = part.cut_text(label(other)).0 }
  }

  :found(first_value(part))
}

fn label(name: Str) -> Text { "\"{name}\":" }

fn are_known(names: [Text], depth: Int) -> Bool { names.all(it => names_at_depth[depth].has(it)) }

fn is_whole(text: Str, depth: Int) -> Bool {
  json.try_decode<Map<Text, json.RawJson>>(text) is some(members)
    and are_known(members.keys(), depth)
}

// The text up to where its first value ends. No string in a save has a comma or a bracket.
fn first_value(text: Str) -> Str {
  var depth = 0
  for at, byte in text.bytes {
    if depth == 0 and byte is ',' | '}' | ']' { return text[..at] }
    if byte is '{' | '[' { depth += 1 }
    if byte is '}' | ']' { depth -= 1 }
  }

  text
}
