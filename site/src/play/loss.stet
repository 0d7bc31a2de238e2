// What a damaged save has cost the player.
import json { Json }
import ../rules/catalog { Job }

// `field` is the map of the notes that this kind of entry is saved in.
pub table Kind | field: Str {
  work         | "under_way"
  best         | "best"
}

pub Kind is Json

pub data Loss is Json { house: Job, kind: Kind }

pub fn Loss.all() -> List<Loss> {
  Job.all.flat_map(house => Kind.all.map(kind => Loss { house, kind }))
}

pub fn notice_of(lost: [Loss]) -> Text {
  names = Loss.all().filter(it => lost.has(it)).map(it => "{it.house.title}'s {it.kind.name}")
  if names.size == Loss.all().size {
    return "Your save couldn't be read, so all four houses start afresh."
  }

  "Part of your save couldn't be read, and has been lost: {names.join(", ")}."
}
