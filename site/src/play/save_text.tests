test "every field of the notes is known by name" {
  expect Level.fields.names == ["job", "attempts", "under_way", "best", "lost", "quotes"]
}

test "a part that isn't found is absent only if what would hold it is whole" {
  stray = each("", "x")
  text = `{"under_way":{"chapel":7},"best":{"chapxl":8}}` + stray
  expect find_for_house(text, "under_way", :chapel) == :found("7")
  expect find_for_house(text, "under_way", :bakery) == :absent
  expect find_for_house(text, "best", :chapel) == :unknown
  expect find_field(text, "job") == if stray == "" { Written.absent } else { Written.unknown }
}
