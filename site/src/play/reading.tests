import json { Sample }
import ../rules/catalog { Job }
import ../rules/parcel { BoxSize }
import ../rules/plan { Plan }
import ../rules/plan_note { BoxNote, ChunkNote, PlanNote, note_of }
import ../rules/pose { Pose }
import ../search/rivals { rival_for }
import ./workshop { Workshop }

const entries = Entry.all()

// Each entry has a note that's like no other's. Those notes are too short to be legal, so the tests
// that use them stop before the rules.
fn Entry.note(self) -> PlanNote {
  chunk = ChunkNote { bricks: [Int(@house), if @kind == :best { 8 } else { 9 }], pose: Pose {} }
  PlanNote { loose: [[5, 6], [7]], boxes: [BoxNote { size: BoxSize.crate, chunks: [chunk] }] }
}

fn Entry.find(self, notes: Notes) -> PlanNote? {
  if @kind == :best { notes.best.get(@house.name) } else { notes.under_way.get(@house.name) }
}

// The text as the page has always written it, with the bakery as the choice of house.
fn save_of(filled: [Entry]) -> Text {
  var work = Map<Text, PlanNote>(), best = Map<Text, PlanNote>()
  for entry in filled {
    edit notes = if entry.kind == :best { best } else { work }
    notes[entry.house.name] = entry.note()
  }

  json.fill(`{"job":"bakery","under_way":?,"best":?}`, work, best)
}

// Reads a save in which `written` stands for one entry's note, and expects all the rest to be
// there. That one is named as lost just if it isn't there, or has a wrong name in it.
fn read_around(damaged: Entry, written: Str, others: [Entry]) -> Notes {
  text =
    save_of(others + [damaged] + others.reversed()).replace(json.encode(damaged.note()), written)
  notes = read_as_written(text)
  expect notes.job == :bakery
  for entry in entries.filter(it => it != damaged) {
    expect entry.find(notes) == if others.has(entry) { some(entry.note()) } else { none }
  }

  has_wrong_name = json.try_decode<PlanNote>(written) != decode_exactly<PlanNote>(written)
  expect notes.lost.has(damaged) == (damaged.find(notes) is none or has_wrong_name)
  notes
}

test "whatever value takes one entry's place, every other entry is kept" (
  damaged: Entry,
  value: Sample,
  others: List<Entry>,
) {
  written = value.tree().json()
  notes = read_around(damaged, written, others)
  expect damaged.find(notes)
    == if damaged.kind == :best {
      decode_exactly<PlanNote>(written)
    } else {
      json.try_decode<PlanNote>(written)
    }

  expect notes.lost.all(it => it == damaged)
}

test "whichever character of an entry is dropped or changed, every other entry is kept" {
  damaged = each(entries)
  written = json.encode(damaged.note())
  for at in 0..written.size {
    for slip in ["", "x", "7", "\{", "}", "]", ",", "\""] {
      notes = read_around(damaged, written[..at] + slip + written[at + 1..], entries)
      expect notes.lost.all(it => it == damaged)
    }
  }
}

test "whatever value takes the place of the choice of house, every entry is kept" (value: Sample) {
  choice = value.tree().json()
  notes = read_as_written(save_of(entries).replace_first(`"bakery"`, choice))
  expect notes.job == (json.try_decode<Job>(choice) else :cottage)
  expect entries.all(entry => entry.find(notes) == entry.note()) and notes.lost.is_empty()
}

test "wherever a save is cut short, the entries before the cut are kept, and the rest are named" {
  text = save_of(entries)
  for size in 0..text.size {
    notes = read_as_written(text[..size])
    for entry in entries {
      is_whole = text[..size].contains(json.encode(entry.note()))
      expect entry.find(notes) == if is_whole { some(entry.note()) } else { none }
      expect notes.lost.has(entry) == not is_whole
    }
  }
}

test "a house with nothing saved is named only where there's no telling" {
  work = Entry { house: :chapel, kind: :work }
  bests = entries.filter(it => it.kind == :best)
  text = save_of([work])
  expect read_as_written(text + "x").lost.is_empty()
  expect read_as_written(`{"job": 7}`).lost.is_empty()
  for garbled in [text.replace(`"best":{}`, `"best":7`), Text(text.cut_text(`"best"`).0)] {
    notes = read_as_written(garbled)
    expect notes.lost == bests and work.find(notes) == work.note()
  }

  for junk in ["", "null", "[]", "7", "<html>"] { expect read_as_written(junk).lost == Entry.all() }
}

test "a loss that hasn't been dismissed outlasts more damage, and a damaged list costs nothing" {
  (earlier, later) = (entries[0], entries[7])
  first = read_around(earlier, "7", entries)
  text = json.encode(first)
  expect read_as_written(text) == first
  for written in ["7", "x"] {
    notes = read_as_written(text.replace(json.encode(later.note()), written))
    expect notes.lost == [earlier, later]
  }

  expect read_as_written(text.replace(`"work"`, "7")) == Notes { ..first, lost: [] }
}

// A save in which every house has work and a best, and only the bakery's work is helped.
fn with_marks() -> Notes {
  var notes = read_as_written(save_of(entries))
  for job in Job.all {
    var attempts = Attempts(10)
    for more in 0..=Int(job) { attempts.go_to(11 + more, job == :bakery) }
    notes.attempts[job.name] = attempts
  }

  notes
}

// The text of one house's marks, or of them all, as it is in the save.
fn marks_in(text: Str, written: Written) -> Text {
  :found(marks) = written else panic("there are no marks")
  expect text.contains(marks)
  marks
}

fn helped_houses(notes: Notes) -> List<Job> {
  Job.all.filter(job => notes.attempts_at(job) is some(it) and it.marks.is_helped(it.current))
}

test "a save from before there were marks is unhelped, however it's cut short" {
  text = save_of(entries)
  for size in 0..=text.size {
    expect helped_houses(read_as_written(text[..size])).is_empty()
  }
}

test "wherever a save is cut short, the work that's kept has its own mark" {
  text = json.encode(with_marks())
  for size in 0..=text.size {
    notes = read_as_written(text[..size])
    expect helped_houses(notes).all(job => job == :bakery)
    if notes.under_way.has("bakery") { expect helped_houses(notes) == [:bakery] }
  }
}

test "whichever character of a mark is dropped or changed, it stays, and nothing else is lost" {
  saved = with_marks()
  text = json.encode(saved)
  written = marks_in(text, find_for_house(text, "attempts", :bakery))
  for at in 0..written.size {
    for slip in ["", "x", "7", "\{", "}", "]", ",", "\""] {
      notes = read_as_written(text.replace(written, written[..at] + slip + written[at + 1..]))
      expect helped_houses(notes) == [:bakery]
      expect Notes { ..notes, attempts: saved.attempts } == saved
    }
  }
}

test "if the marks can't be read at all, every house's work counts as helped" {
  saved = with_marks()
  text = json.encode(saved)
  marks = marks_in(text, find_field(text, "attempts"))
  notes = read_as_written(text.replace(marks, each("7", "x", "[]")))
  expect helped_houses(notes) == Job.all and Notes { ..notes, attempts: saved.attempts } == saved
}

test "whichever character of a quote is dropped or changed, nothing else is lost" {
  var saved = with_marks()
  for job in Job.all {
    saved.quotes[job.name] = QuoteNote {
      from: entries[0].note(),
      moves: [:cut([1]), :pack(1, :parcel(0), Pose {})],
      total: Int(job),
    }
  }

  (text, written) = (json.encode(saved), json.encode(saved.quotes["bakery"]))
  for at in 0..written.size {
    for slip in ["", "x", "7", "\{", "}", "]", ",", "\""] {
      var notes = read_as_written(text.replace(written, written[..at] + slip + written[at + 1..]))
      notes.quotes["bakery"] = saved.quotes["bakery"]
      expect notes == saved
    }
  }
}

// The cottage has a best. Each of these houses has work, in which one brick is packed.
fn real_save(under_way: [Job]) -> Notes {
  var notes = Notes {}
  notes.record(:cottage, rival_for(:cottage))
  for job in under_way {
    var shop = Workshop(Plan(job.house()))
    shop.cut([0])
    shop.pick_up(0)
    shop.pack()
    notes.under_way[job.name] = note_of(shop.plan)
    notes.attempts[job.name] = Attempts(4711)
  }

  notes
}

// The same work and bests as the page has written them at one time or another.
fn in_each_form(notes: Notes) -> List<Text> {
  [
    json.fill(`{"job":"cottage","under_way":?,"best":?}`, notes.under_way, notes.best),
    json.fill(`{"job":"cottage","under_way":?,"best":?,"lost":[]}`, notes.under_way, notes.best),
    json.encode(notes),
  ]
}

// What the player comes back to.
fn Entry.packing(self, notes: Notes) -> Plan? {
  if @kind == :best { notes.best_for(@house)?.plan } else { notes.plan_for(@house) }
}

// Each time it's called, a test goes on once for every wrong character, and once for none.
fn each_wrong_character() -> Text {
  each<Text>("", "x", "y", "1", "-", "\{", "}", "[", "]", ",", ":", "\"")
}

// The text with `wrong` in the place of the character at `at`, and with it just before that.
fn slips_at(text: Str, at: Int, wrong: Str) -> List<Text> {
  [text[..at] + wrong + text[at + 1..], text[..at] + wrong + text[at..]]
}

fn without_numbers(text: Str) -> List<u8> {
  text.bytes.filter(it => not it.is_digit() and it != '-')
}

test "whichever character of a save slips, each work and best is as it was, or is named" {
  set_time_limit(120s)
  (form, under_way) = each<(Int, List<Job>)>((0, [:toll_gate]), (2, [:cottage, :toll_gate]))
  (saved, wrong) = (real_save(under_way), each_wrong_character())
  text = in_each_form(saved)[form]
  for at in 0..text.size {
    for damaged in slips_at(text, at, wrong) {
      notes = read_notes(damaged)
      for entry in entries {
        if notes.lost.has(entry) or entry.find(notes) == entry.find(saved) { continue }

        // There's no telling if a number has changed, and the text is just that of another packing.
        other = entry.packing(notes) else panic("a best has gone without a notice")
        expect without_numbers(damaged) == without_numbers(text)
        expect damaged.contains(json.encode(note_of(other)))
      }
    }
  }
}

test "an undamaged save, old or new, comes back whole and with no notice" {
  saved = real_save(Job.all)
  notes = read_notes(each(in_each_form(saved)))
  expect notes.lost.is_empty() and entries.all(it => it.packing(notes) == it.packing(saved))
}

test "whichever character of a save slips, helped work stays helped, and mine is only in doubt if the marks were hit" {
  set_time_limit(120s)
  var saved = real_save([:cottage, :toll_gate])
  saved.attempts["cottage"].go_to(815, true)
  (text, wrong) = (json.encode(saved), each_wrong_character())
  marks_end = text.find_bytes(`"cottage":{"loose"`) else panic("there's no work")
  for at in 0..text.size {
    for damaged in slips_at(text, at, wrong) {
      notes = read_as_written(damaged)
      if notes.under_way.has("cottage") { expect helped_houses(notes).has(:cottage) }
      if at >= marks_end { expect not helped_houses(notes).has(:toll_gate) }
    }
  }
}

test "however much is lost from the start of a save, helped work that's kept stays helped" {
  text = json.encode(with_marks())
  for at in 0..text.size {
    notes = read_as_written(text[at..])
    if notes.under_way.has("bakery") { expect helped_houses(notes).has(:bakery) }
  }
}
