import ./samples { days_of }

fn three_days() -> List<Day> {
  days_of([(:red, [1, 2, 3]), (:blue, [2, 3, 4, 5]), (:red, [3, 4, 6])])
}

test "a color that's used twice counts each wearer once, and begins its share again" {
  expect color_shares(three_days()) == [
    ColorShare { band: :red, wearers: 5, later_catches: 0, seen: 0 },
    ColorShare { band: :blue, wearers: 4, later_catches: 3, seen: 2 },
  ]
}

test "the regulars have all their bands, and the keenest is first" {
  found = regulars(three_days())
  expect found.map(regular => regular.id) == [3, 2, 4]
  expect found[0].bands == [:red, :blue, :red]
}

test "an empty catch gives no clues" {
  days = days_of([(:red, [])])
  expect color_shares(days).is_empty() and regulars(days).is_empty()
}
