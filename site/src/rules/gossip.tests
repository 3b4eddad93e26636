test "each rumor follows the town's character" (kind: Character) {
  [wandering, wariness, greed] = heard(kind, 6) else panic("a week has three rumors")
  expect wandering.moral.contains("flocks wander") == kind.is_restless
  expect wariness.moral.contains("too high") == kind.is_wary
  expect greed.moral.contains("too low") == kind.is_greedy
}

test "rumors come on Monday, Wednesday and Friday evening" (kind: Character) {
  expect List.filled_by(7, days_done => heard(kind, days_done).size) == [0, 1, 1, 2, 2, 3, 3]
}
