import ./catches { Plan }
import ./samples { days_of, game_of, ids }
import ./town { TownNumber }

fn three_days() -> List<Day> {
  days_of([(:red, [1, 2, 3]), (:blue, [2, 3, 4, 5]), (:red, [3, 4, 6])])
}

test "a color that's used twice counts each wearer once, and begins its share again" {
  expect color_shares(three_days()) == [
    ColorShare { band: :red, wearers: 5, later_catches: 0, recaptures: 0 },
    ColorShare { band: :blue, wearers: 4, later_catches: 3, recaptures: 2 },
  ]
}

test "the regulars have all their bands, and the keenest is first" {
  found = regulars(three_days())
  expect found.map(regular => regular.id) == [3, 2, 4]
  expect found[0].bands == [:red, :blue, :red]
}

test "an empty catch gives no clues" {
  days = days_of([(:red, [])])
  expect color_shares(days).is_empty() and regulars(days).is_empty()
}

test "a color's ratio is rounded to the nearest bird, with a half going up, and isn't cut" {
  (wearers, later_catches, recaptures, total) = each(
    (51, 62, 13, 243),   // 243.2
    (85, 135, 38, 302),  // 301.97
    (62, 43, 4, 667),    // 666.5
    (40, 10, 10, 40),
  )
  expect ColorShare { band: :red, wearers, later_catches, recaptures }.ratio() == total
}

test "a color suggests nothing until it's been caught since it was last used" {
  later: List<Size> = each([], [4, 5])
  days = days_of([(:red, [1, 2, 3]), (:blue, later)])
  expect color_shares(days)[0].suggests(days) is none
}

test "a color's total is raised by the birds that wear other colors, and its ratio isn't" {
  days = days_of([(:blue, ids(100, 199)), (:red, ids(1, 10)), (:green, ids(6, 15))])
  expect color_shares(days).map(color => color.ratio()) == [20, none, none]
  expect color_shares(days)[0].suggests(days) == Suggestion { total: 115, raised_from: 20 }
}

// README.md's rule, worked out from the town's own birds and not from the days' records of bands.
test "the colors' totals agree with a plain model, with or without spotters" (
  number: TownNumber,
  plans: List<Plan>,
) {
  week = plans[..min(plans.size, 6)]
  game = game_of(number, week)
  banded = game.town.birds.count(bird => not bird.bands.is_empty())
  var expected = List<(Band, Suggestion?)>()
  for band in Band.all {
    wears = game.town.birds.map(bird => bird.bands.has(band))
    last_used = week.find_last_where(plan => plan.band == band) else continue
    if not wears.has(true) { continue }
    caught = game.days[last_used + 1..].flat_map(day => day.captures)
    hits = caught.count(capture => wears[capture.bird])
    ratio = F64(wears.count(it => it) * caught.size) / F64(hits)
    rounded = if hits == 0 { none } else { (ratio + 0.5).floor().to_int() }
    expected.push(
      (
        band,
        rounded.map(own => Suggestion {
          total: max(own, banded),
          raised_from: if own < banded { own } else { none },
        }),
      )
    )
  }

  unwatched = game_of(number, week.map(plan => Plan { ..plan, watched: [] }))
  for days in [game.days, unwatched.days] {
    expect color_shares(days).map(color => (color.band, color.suggests(days))) == expected
  }
}
