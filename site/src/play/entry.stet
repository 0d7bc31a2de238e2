// An entry of the save is one house's work or its best. Those are what a notice of damage names.
import json { Json }
import ../rules/catalog { Job }

pub type Kind = work | best

pub Kind is Json

pub data Entry is Json { house: Job, kind: Kind }

pub fn Entry.all() -> List<Entry> {
  Job.all.flat_map(house => Kind.all.map(kind => Entry { house, kind }))
}

pub fn notice_of(lost: [Entry]) -> Text {
  names = Entry.all().filter(it => lost.has(it)).map(it => "{it.house.title}'s {it.kind.name}")
  if names.size == Entry.all().size {
    return "Your save couldn't be read, so all four houses start afresh."
  }

  "Part of your save couldn't be read, and has been lost: {names.join(", ")}."
}
