import ./catches { Plan }
import ./character { Character }
import ./estimates { Estimate, estimate }
import ./samples { game_of, wary_week, watched_week }
import ./town { Town, TownNumber }

test "each day's sightings are set against the bands of that morning" {
  days = game_of(7, watched_week).days
  expect estimate(days[..1], :spotters) is none and not went_out(days[..1])
  expect estimate(days[..2], :spotters) == Estimate { low: 208, best: 430, high: 888 }
  expect estimate(days[..3], :spotters) == Estimate { low: 275, best: 447, high: 726 }
  expect estimate(days, :spotters) == Estimate { low: 247, best: 375, high: 567 }
}

test "there's no number until a banded bird has been seen" {
  tuesday = Plan { baited: [:hall, :statue], band: :blue, watched: [:observatory] }
  days = game_of(7, [watched_week[0], tuesday]).days
  expect watches(days) == [Watch { day: 1, square: :observatory, seen: 20, banded: 0 }]
  expect went_out(days) and estimate(days, :spotters) is none
}

test "birds that are banded after the last watch raise the range, but not the ratio" {
  days = game_of(7, [
    watched_week[0],
    Plan { baited: [:bakery, :park, :school], band: :blue, watched: [:hall] },
    Plan { baited: [:mill, :station, :cinema, :lighthouse], band: :red },
  ]).days
  expect estimate(days[..2], :spotters) == Estimate { low: 92, best: 176, high: 334 }
  expect estimate(days, :spotters) == Estimate { low: 116, best: 176, high: 334 }
}

// README.md's rule, worked out from the town's own birds and not from the days' records of bands.
test "the figure and the watches agree with a plain model" (number: TownNumber, plans: List<Plan>) {
  var game = game_of(number, []), pairs = 0.0, hits = 0.0, rows = List<Watch>()
  for day, plan in plans[..min(plans.size, 6)] {
    has_band = game.town.birds.map(bird => not bird.bands.is_empty())
    game.run_day(plan)
    for square in plan.watched.sorted_by(square => (square.row(), square.column())) {
      seen = game.days[day].sightings.filter(sighting => sighting.square == square)
      banded = seen.count(sighting => has_band[sighting.bird])
      rows.push(Watch { day, square, seen: seen.size, banded })
      pairs += F64(seen.size * has_band.count(it => it))
      hits += F64(banded)
    }
  }

  expect watches(game.days) == rows
  expect (estimate(game.days, :spotters) is none) == (hits == 0.0)
  found = estimate(game.days, :spotters) else return
  by_now = F64(game.town.birds.count(bird => not bird.bands.is_empty()))
  spread = 1.96 * (hits + 0.96).sqrt()
  expect [found.low, found.best, found.high].map(figure => F64(figure))
    == [hits + 1.92 + spread, hits, hits + 1.92 - spread].map(
      by => max(by_now, (pairs / by).round())
    )
}

// The spotters' figure as a percentage of the truth, in the middle one of 25 towns of one kind.
// Where they saw no band, it counts as higher than any other.
fn usual_percent(plans: [Plan], is_wanted: fn(Character) -> Bool) -> Int {
  var percents = List<Int>()
  for number in 1..=400 {
    if not is_wanted(Town(number).character) { continue }
    game = game_of(number, plans)
    percents.push(
      estimate(game.days, :spotters).map(found => 100 * found.best / game.town.birds.size)
        else Int.max_value()
    )
    if percents.size == 25 { break }
  }

  percents.sorted()[12]
}

test "spotters are close in a town that's banded all over, whether or not it's wary" {
  is_wary = each(false, true)
  expect 92
    <= usual_percent(wary_week, kind => not kind.is_greedy and kind.is_wary == is_wary)
    <= 112
}

test "bait lures banded greedy birds away from the spotters, who then read a little high" {
  expect 108 <= usual_percent(wary_week, kind => kind.is_greedy) <= 122
}

test "watching only where birds were banded reads low, and only elsewhere reads high" {
  west = Plan { baited: [:mill, :church, :bakery, :hall], band: :red }
  near = Plan { baited: [:station], band: :blue, watched: [:mill, :church, :hall] }
  far = Plan { ..near, watched: [:school, :statue, :park] }
  expect usual_percent([west, west, near, near], _ => true) <= 75
  expect usual_percent([west, west, far, far], _ => true) >= 125
}
