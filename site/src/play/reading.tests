import json { Sample }
import ../rules/catalog { Job }
import ../rules/parcel { BoxSize }
import ../rules/plan_note { BoxNote, ChunkNote, PlanNote }
import ../rules/pose { Pose }

// One house's work or its best. Each has a note that's like no other's.
data Place { job: Job, is_best: Bool }

const places =
  Job.all.flat_map(job => [Place { job, is_best: false }, Place { job, is_best: true }])

fn Place.note(self) -> PlanNote {
  chunk = ChunkNote { bricks: [Int(@job), if @is_best { 8 } else { 9 }], pose: Pose {} }
  PlanNote { loose: [[5, 6], [7]], boxes: [BoxNote { size: BoxSize.crate, chunks: [chunk] }] }
}

fn Place.find(self, notes: Notes) -> PlanNote? {
  if @is_best { notes.best.get(@job.name) } else { notes.under_way.get(@job.name) }
}

// The text as the page has always written it, with the bakery as the choice of house.
fn save_of(filled: [Place]) -> Text {
  var work = Map<Text, PlanNote>(), best = Map<Text, PlanNote>()
  for place in filled {
    edit notes = if place.is_best { best } else { work }
    notes[place.job.name] = place.note()
  }

  json.fill(`{"job":"bakery","under_way":?,"best":?}`, work, best)
}

// Reads a save in which `entry` stands for one place's note, and expects all the rest to be there.
fn read_around(damaged: Place, entry: Str, others: [Place]) -> Notes {
  text = save_of(others + [damaged] + others.reversed()).replace(json.encode(damaged.note()), entry)
  notes = read_notes(text)
  expect notes.job == :bakery
  for place in places.filter(it => it != damaged) {
    expect place.find(notes) == if others.has(place) { some(place.note()) } else { none }
  }

  notes
}

test "whatever value takes one entry's place, every other entry is kept" (
  damaged: Place,
  value: Sample,
  others: List<Place>,
) {
  _ = read_around(damaged, value.tree().json(), others)
}

test "whichever character of an entry is dropped or changed, every other entry is kept" {
  damaged = each(places)
  entry = json.encode(damaged.note())
  for at in 0..entry.size {
    for slip in ["", "x", "7", "\{", "}", "]", ",", "\""] {
      _ = read_around(damaged, entry[..at] + slip + entry[at + 1..], places)
    }
  }
}

test "whatever value takes the place of the choice of house, every entry is kept" (value: Sample) {
  choice = value.tree().json()
  notes = read_notes(save_of(places).replace_first(`"bakery"`, choice))
  expect notes.job == (json.try_decode<Job>(choice) else :cottage)
  expect places.all(place => place.find(notes) == place.note())
}

test "wherever a save is cut short, the entries before the cut are kept" {
  text = save_of(places)
  for size in 0..text.size {
    notes = read_notes(text[..size])
    for place in places {
      is_whole = text[..size].contains(json.encode(place.note()))
      expect place.find(notes) == if is_whole { some(place.note()) } else { none }
    }
  }
}
