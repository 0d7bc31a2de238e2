test "taking in other marks adds their attempts, and takes no mark away" {
  var mine = no_marks, theirs = no_marks
  for (attempt, is_helped) in [(7, true), (5, false)] { mine.note(attempt, is_helped) }
  for (attempt, is_helped) in [(3, false), (5, true), (7, false)] {
    theirs.note(attempt, is_helped)
  }

  mine.take_in(theirs)
  expect [1, 3, 5, 7].filter(it => mine.knows(it)) == [3, 5, 7]
  expect [1, 3, 5, 7].filter(it => mine.is_helped(it)) == [5, 7]
}
