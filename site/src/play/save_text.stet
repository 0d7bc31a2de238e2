// Finds the parts of a save in the browser's text, even if that's no longer JSON.
import json { Json }
import ../rules/catalog { Job }
import ./notes { Notes }

// What's at one place in a save. If nothing is found, it's only absent where the part that would
// hold it is whole, since it may be there under a wrong name.
pub type Written = found(Text) | absent | unknown

pub fn Written.decode<T: Json>(self) -> T? {
  if self is :found(text) { json.try_decode<T>(text) } else { none }
}

// One field of the notes.
pub fn find_field(text: Str, field: Str) -> Written { find(text, [(:fields, field)]) }

// What one of the notes' maps has for a house.
pub fn find_for_house(text: Str, field: Str, job: Job) -> Written {
  find(text, [(:fields, field), (:houses, job.name)])
}

// A save is an object of fields, and each of its maps is an object of houses. Nothing inside those
// uses one of their names, which is how a part is found in garbled text.
pub table Level | names: List<Text> {
  fields        | fields_of_notes()
  houses        | Job.all.map(job => Text(job.name))
}

// Empty notes are written with every field, so long as none is optional.
fn fields_of_notes() -> List<Text> {
  names_in(json.encode(Notes {})) else panic("the notes aren't written as an object")
}

// It's none unless the text is one whole object.
fn names_in(text: Str) -> List<Text>? { json.try_decode<Map<Text, json.RawJson>>(text)?.keys() }

pub fn Level.has_all(self, names: [Text]) -> Bool { names.all(name => @names.has(name)) }

fn is_whole(text: Str, level: Level) -> Bool {
  names_in(text) is some(names) and level.has_all(names)
}

fn find(text: Str, path: [(Level, Str)]) -> Written {
  doc = json.parse(text) catch _ { return find_in_garbled(text, path) }
  var node = doc.root()
  for (level, name) in path {
    node = node.get(name) else return missing_from(node.json(), level)
  }

  :found(node.json())
}

// The brackets can't be trusted, so each part runs from its name to the next one.
fn find_in_garbled(text: Str, path: [(Level, Str)]) -> Written {
  var part = text
  for (level, name) in path {
    object = first_value(part)
    (before, some(after)) = part.cut_text(label(name)) else return missing_from(object, level)

    // What lies past the end of a whole part may belong to the next one, whose name is garbled.
    goes_on = level.names.any(it => part[object.size..].starts_with(",{label(it)}"))
    if before.size >= object.size and is_whole(object, level) and not goes_on { return :unknown }
    part = after
    for other in level.names { part = part.cut_text(label(other)).0 }
  }

  :found(first_value(part))
}

fn missing_from(object: Str, level: Level) -> Written {
  if is_whole(object, level) { :absent } else { :unknown }
}

// A name as it's written before its value.
pub fn label(name: Str) -> Text { "\"{name}\":" }

// The text up to where its first value ends. No string in a save has a comma or a bracket.
fn first_value(text: Str) -> Str {
  var depth = 0
  for at, byte in text.bytes {
    if depth == 0 and byte is ',' | '}' | ']' { return text[..at] }
    if byte is '{' | '[' { depth += 1 }
    if byte is '}' | ']' { depth -= 1 }
  }

  text
}
