import json
import ./notes { Notes }

test "attempts are saved in the form that players' browsers have, with the oldest first" {
  text = `{"job":"cottage","attempts":{"cottage":{"stet_version":2,"current":26,"helped":[[77,true],[26,false]]}},"under_way":{},"best":{},"lost":[],"quotes":{}}`
  var attempts = Attempts(77, is_helped: true), notes = Notes {}
  attempts.go_to(26, false)
  notes.attempts["cottage"] = attempts
  expect json.encode(notes) == text and json.decode<Notes>(text) == notes
  expect json.decode<Notes>(text).attempts["cottage"].first() == 77
}
