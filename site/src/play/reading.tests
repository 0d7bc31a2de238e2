import json { Sample }
import ../rules/catalog { Job }
import ../rules/parcel { BoxSize }
import ../rules/plan { Plan }
import ../rules/plan_note { BoxNote, ChunkNote, PlanNote, note_of }
import ../rules/pose { Pose }
import ../search/rivals { rival_for }

// One house's work or its best. Each has a note that's like no other's.
data Place { job: Job, is_best: Bool }

const places =
  Job.all.flat_map(job => [Place { job, is_best: false }, Place { job, is_best: true }])

fn Place.note(self) -> PlanNote {
  chunk = ChunkNote { bricks: [Int(@job), if @is_best { 8 } else { 9 }], pose: Pose {} }
  PlanNote { loose: [[5, 6], [7]], boxes: [BoxNote { size: BoxSize.crate, chunks: [chunk] }] }
}

fn Place.loss(self) -> Loss {
  Loss { house: @job, kind: if @is_best { :best } else { :work } }
}

fn Place.find(self, notes: Notes) -> PlanNote? {
  if @is_best { notes.best.get(@job.name) } else { notes.under_way.get(@job.name) }
}

// The text as the page has always written it, with the bakery as the choice of house.
fn save_of(filled: [Place]) -> Text {
  var work = Map<Text, PlanNote>(), best = Map<Text, PlanNote>()
  for place in filled {
    edit notes = if place.is_best { best } else { work }
    notes[place.job.name] = place.note()
  }

  json.fill(`{"job":"bakery","under_way":?,"best":?}`, work, best)
}

// Reads a save in which `entry` stands for one place's note, and expects all the rest to be there.
// That one is named as lost just if it isn't there.
fn read_around(damaged: Place, entry: Str, others: [Place]) -> Notes {
  text = save_of(others + [damaged] + others.reversed()).replace(json.encode(damaged.note()), entry)
  notes = read_notes(text)
  expect notes.job == :bakery
  for place in places.filter(it => it != damaged) {
    expect place.find(notes) == if others.has(place) { some(place.note()) } else { none }
  }

  expect notes.lost.has(damaged.loss()) == (damaged.find(notes) is none)
  notes
}

test "whatever value takes one entry's place, every other entry is kept" (
  damaged: Place,
  value: Sample,
  others: List<Place>,
) {
  entry = value.tree().json()
  notes = read_around(damaged, entry, others)
  expect damaged.find(notes) == json.try_decode<PlanNote>(entry)
  expect notes.lost.all(loss => loss == damaged.loss())
}

test "whichever character of an entry is dropped or changed, every other entry is kept" {
  damaged = each(places)
  entry = json.encode(damaged.note())
  for at in 0..entry.size {
    for slip in ["", "x", "7", "\{", "}", "]", ",", "\""] {
      notes = read_around(damaged, entry[..at] + slip + entry[at + 1..], places)
      expect notes.lost.all(loss => loss == damaged.loss())
    }
  }
}

test "whatever value takes the place of the choice of house, every entry is kept" (value: Sample) {
  choice = value.tree().json()
  notes = read_notes(save_of(places).replace_first(`"bakery"`, choice))
  expect notes.job == (json.try_decode<Job>(choice) else :cottage)
  expect places.all(place => place.find(notes) == place.note()) and notes.lost.is_empty()
}

test "wherever a save is cut short, the entries before the cut are kept, and the rest are named" {
  text = save_of(places)
  for size in 0..text.size {
    notes = read_notes(text[..size])
    for place in places {
      is_whole = text[..size].contains(json.encode(place.note()))
      expect place.find(notes) == if is_whole { some(place.note()) } else { none }
      expect notes.lost.has(place.loss()) == not is_whole
    }
  }
}

test "a house with nothing saved is named only where there's no telling" {
  work = Place { job: :chapel, is_best: false }
  bests = places.filter(it => it.is_best).map(it => it.loss())
  text = save_of([work])
  expect read_notes(text + "x").lost.is_empty()
  expect read_notes(`{"job": 7}`).lost.is_empty()
  for garbled in [text.replace(`"best":{}`, `"best":7`), Text(text.cut_text(`"best"`).0)] {
    notes = read_notes(garbled)
    expect notes.lost == bests and work.find(notes) == work.note()
  }

  for junk in ["", "null", "[]", "7", "<html>"] { expect read_notes(junk).lost == Loss.all() }
}

test "a loss that hasn't been dismissed outlasts more damage, and a damaged list costs nothing" {
  (earlier, later) = (places[0], places[7])
  first = read_around(earlier, "7", places)
  text = json.encode(first)
  expect read_notes(text) == first
  for entry in ["7", "x"] {
    notes = read_notes(text.replace(json.encode(later.note()), entry))
    expect notes.lost == [earlier.loss(), later.loss()]
  }

  expect read_notes(text.replace(`"work"`, "7")) == Notes { ..first, lost: [] }
}

// A save in which every house has work and a best, and only the bakery's work is helped.
fn with_marks() -> Notes {
  var notes = read_notes(save_of(places))
  for job in Job.all {
    var attempts = Attempts(10)
    for more in 0..=Int(job) { attempts.go_to(11 + more, job == :bakery) }
    notes.attempts[job.name] = attempts
  }

  notes
}

// The text of one house's marks, or of them all, as it is in the save.
fn marks_in(text: Str, path: [Str]) -> Text {
  :found(marks) = written_at(text, path) else panic("there are no marks")
  expect text.contains(marks)
  marks
}

fn helped_houses(notes: Notes) -> List<Job> {
  Job.all.filter(job => notes.attempts_at(job) is some(it) and it.is_helped(it.current))
}

test "a save from before there were marks is unhelped, however it's cut short" {
  text = save_of(places)
  for size in 0..=text.size { expect helped_houses(read_notes(text[..size])).is_empty() }
}

test "wherever a save is cut short, the work that's kept has its own mark" {
  text = json.encode(with_marks())
  for size in 0..=text.size {
    notes = read_notes(text[..size])
    expect helped_houses(notes).all(job => job == :bakery)
    if notes.under_way.has("bakery") { expect helped_houses(notes) == [:bakery] }
  }
}

test "whichever character of a mark is dropped or changed, it stays, and nothing else is lost" {
  saved = with_marks()
  text = json.encode(saved)
  entry = marks_in(text, ["attempts", "bakery"])
  for at in 0..entry.size {
    for slip in ["", "x", "7", "\{", "}", "]", ",", "\""] {
      notes = read_notes(text.replace(entry, entry[..at] + slip + entry[at + 1..]))
      expect helped_houses(notes) == [:bakery]
      expect Notes { ..notes, attempts: saved.attempts } == saved
    }
  }
}

test "if the marks can't be read at all, every house's work counts as helped" {
  saved = with_marks()
  text = json.encode(saved)
  notes = read_notes(text.replace(marks_in(text, ["attempts"]), each("7", "x", "[]")))
  expect helped_houses(notes) == Job.all and Notes { ..notes, attempts: saved.attempts } == saved
}

test "whichever character of a quote is dropped or changed, nothing else is lost" {
  var saved = with_marks()
  for job in Job.all {
    saved.quotes[job.name] = QuoteNote {
      from: places[0].note(),
      moves: [:cut([1]), :pack(1, :parcel(0), Pose {})],
      total: Int(job),
    }
  }

  (text, entry) = (json.encode(saved), json.encode(saved.quotes["bakery"]))
  for at in 0..entry.size {
    for slip in ["", "x", "7", "\{", "}", "]", ",", "\""] {
      var notes = read_notes(text.replace(entry, entry[..at] + slip + entry[at + 1..]))
      notes.quotes["bakery"] = saved.quotes["bakery"]
      expect notes == saved
    }
  }
}

// The cottage has a best and half-packed work, the toll gate has only a cut, and the bakery only a
// best.
fn real_save() -> Notes {
  var notes = Notes {}, work = copy rival_for(:cottage).plan, cut = Plan(Job.toll_gate.house())
  work.unpack_parcel(1)
  cut.break_off([0])
  for (job, plan) in [(Job.cottage, work), (Job.toll_gate, cut)] {
    notes.under_way[job.name] = note_of(plan)
    notes.attempts[job.name] = Attempts(4711)
  }

  for job in [Job.cottage, Job.bakery] { notes.record(job, rival_for(job)) }
  notes
}

// The same work and bests as the page has written them at one time or another.
fn in_each_form(notes: Notes) -> List<Text> {
  [
    json.fill(`{"job":"cottage","under_way":?,"best":?}`, notes.under_way, notes.best),
    json.fill(`{"job":"cottage","under_way":?,"best":?,"lost":[]}`, notes.under_way, notes.best),
    json.encode(notes),
  ]
}

// What the player comes back to.
fn Place.packing(self, notes: Notes) -> Plan? {
  if @is_best { notes.best_for(@job)?.plan } else { notes.plan_for(@job) }
}

// Each way that the character at `at` can be dropped, changed, or have another put before it.
fn slips_at(text: Str, at: Int) -> List<Text> {
  wrong: List<Text> = ["x", "y", "1", "-", "\{", "}", "[", "]", ",", ":", "\""]
  [text[..at] + text[at + 1..]]
    + wrong.flat_map(it => [text[..at] + it + text[at + 1..], text[..at] + it + text[at..]])
}

fn without_numbers(text: Str) -> List<u8> {
  text.bytes.filter(it => not it.is_digit() and it != '-')
}

test "whichever character of a save slips, each work and best is as it was, or is named" {
  set_time_limit(120s)
  saved = real_save()
  text = in_each_form(saved)[each(0, 2)]
  for at in 0..text.size {
    for damaged in slips_at(text, at) {
      notes = read_notes(damaged)
      for place in places {
        if notes.lost.has(place.loss()) or place.find(notes) == place.find(saved) { continue }

        // There's no telling if a number has changed, and the text is just that of another packing.
        other = place.packing(notes) else panic("a best has gone without a notice")
        expect without_numbers(damaged) == without_numbers(text)
        expect damaged.contains(json.encode(note_of(other)))
      }
    }
  }
}

test "an undamaged save, old or new, comes back whole and with no notice" {
  saved = real_save()
  notes = read_notes(each(in_each_form(saved)))
  expect notes.lost.is_empty() and places.all(it => it.packing(notes) == it.packing(saved))
}
