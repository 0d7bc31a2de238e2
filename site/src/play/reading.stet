// Reads the browser's text, which may have been damaged. Each house's work, each house's best and
// the choice of house stand alone, so damage to one costs no other.
import json { Json }
import ../rules/catalog { Job }
import ../rules/plan_note { PlanNote, note_of }
import ../rules/quote_note { QuoteNote }
import ./attempts { Attempts, unknown_attempts }
import ./entry { Entry }
import ./notes { Notes }
import ./save_text { Level, Written, find_field, find_for_house, label }

// A work or a best is damaged unless it's just what the page would write for a legal packing, down
// to the order of a chunk's bricks. So what `note_of` writes for a packing must never change.
pub fn read_notes(text: Str) -> Notes {
  var notes = read_as_written(text)
  for job in Job.all {
    check_work(edit notes, job)
    check_best(edit notes, job)
  }

  notes
}

pub fn is_damaged(text: Str) -> Bool { decode_exactly<Notes>(text) != read_notes(text) }

// Damaged work keeps whatever the rules accept.
fn check_work(edit notes: Notes, job: Job) {
  note = notes.under_way.get(job.name) else return
  legal = note_of(note.restore(job.house()))
  if legal == note { return }
  notes.under_way[job.name] = legal
  name_once(edit notes.lost, Entry { house: job, kind: :work })
}

// A damaged best is dropped, and so is one that leaves a chunk on the plot.
fn check_best(edit notes: Notes, job: Job) {
  note = notes.best.get(job.name) else return
  plan = note.restore(job.house())
  if note_of(plan) == note and plan.loose.is_empty() { return }
  _ = notes.best.swap_remove(job.name)
  name_once(edit notes.lost, Entry { house: job, kind: :best })
}

fn name_once(edit lost: List<Entry>, entry: Entry) {
  if not lost.has(entry) { lost.push(entry) }
}

// The notes as they're written, before the rules have seen them.
fn read_as_written(text: Str) -> Notes {
  notes = decode_exactly<Notes>(text) else return salvage(text)
  houses = notes.attempts.keys() + notes.under_way.keys() + notes.best.keys()
  if Level.houses.has_all(houses) { notes } else { salvage(text) }
}

// Reads each part of a damaged save on its own.
fn salvage(text: Str) -> Notes {
  var notes = Notes {
    job: find_field(text, "job").decode<Job>() else :cottage,
    lost: find_field(text, "lost").decode<List<Entry>>() else [],
  }

  for job in Job.all {
    salvage_work(edit notes, text, job)
    salvage_best(edit notes, text, job)
    salvage_attempts(edit notes, text, job)
    salvage_quote(edit notes, text, job)
  }

  notes
}

fn salvage_work(edit notes: Notes, text: Str, job: Job) {
  written = find_for_house(text, "under_way", job)
  if exact_note(written) is some(note) {
    notes.under_way[job.name] = note
  } else if written is not :absent {
    notes.lost.push(Entry { house: job, kind: :work })

    // Work that has a wrong name in it keeps what it can.
    if written.decode<PlanNote>() is some(rest) { notes.under_way[job.name] = rest }
  }
}

fn salvage_best(edit notes: Notes, text: Str, job: Job) {
  written = find_for_house(text, "best", job)
  if exact_note(written) is some(note) {
    notes.best[job.name] = note
  } else if written is not :absent {
    notes.lost.push(Entry { house: job, kind: :best })
  }
}

// Work counts as helped if its mark may have been lost, so this has to follow `salvage_work`.
fn salvage_attempts(edit notes: Notes, text: Str, job: Job) {
  written = find_for_house(text, "attempts", job)
  if decode_attempts(written) is some(attempts) {
    notes.attempts[job.name] = attempts
  } else if written is not :absent
      and notes.under_way.has(job.name)
      and not is_from_before_marks(text) {
    notes.attempts[job.name] = unknown_attempts
  }
}

// A damaged quote is no loss, since he can be asked again.
fn salvage_quote(edit notes: Notes, text: Str, job: Job) {
  if find_for_house(text, "quotes", job).decode<QuoteNote>() is some(quote) {
    notes.quotes[job.name] = quote
  }
}

// Before there were marks, a save went straight from the choice of house to the work, and had no
// quotes. Damage further on in such a save puts no mark in doubt.
fn is_from_before_marks(text: Str) -> Bool {
  Job.all.any(job => text.starts_with("\{{label("job")}\"{job.name}\",{label("under_way")}"))
    and not text.contains(label("quotes"))
}

// Attempts have been saved in two forms, which the decoder only tells apart inside the notes.
fn decode_attempts(written: Written) -> Attempts? {
  :found(text) = written else return none
  json.try_decode<Notes>(`{"attempts":{"house":` + text + "}}")?.attempts.get("house")
}

fn exact_note(written: Written) -> PlanNote? {
  if written is :found(text) { decode_exactly<PlanNote>(text) } else { none }
}

// It's none if the text has a name that doesn't belong there.
fn decode_exactly<T: Json + Owned>(text: Str) -> T? {
  json.decode_strict<T>(text) catch _ { return none }
}
