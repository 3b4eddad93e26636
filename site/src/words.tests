test "no two birds in the largest town share a name" {
  expect Set.of(List.filled_by(420, bird_name)).size == 420
}

test "a percentage is rounded to the nearest whole one" {
  expect [percent(0, 5), percent(1, 3), percent(2, 3), percent(5, 5)]
    == ["0%", "33%", "67%", "100%"]
}
