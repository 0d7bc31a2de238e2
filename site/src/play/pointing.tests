fn after_steps(steps: [Int], count: Int) -> Pointing {
  var pointing = Pointing.nowhere
  for by in steps { pointing.step(by, count) }
  pointing
}

test "the keys start from either end of a list, and go round it" {
  expect after_steps([1], 3) == :nth(0) and after_steps([-1], 3) == :nth(2)
  expect after_steps([1, -1], 3) == :nth(2) and after_steps([-1, 1, 1], 3) == :nth(1)
  expect after_steps([1], 0) == :nowhere
}
