import ./catches { recapture_count }
import ./samples { days_of, game_of, ids, watched_week }

test "there's no number without a recapture" {
  expect estimate([], :textbook) is none
  expect estimate(days_of([(:red, ids(1, 40))]), :textbook) is none
  expect estimate(days_of([(:red, ids(1, 40)), (:blue, []), (:pink, ids(41, 90))]), :textbook)
    is none
}

test "if a fifth of the second catch is banded, the first was a fifth of the town" {
  days = days_of([(:red, ids(1, 40)), (:blue, ids(31, 80))])

  // The limits for 10 recaptures are 5.43 and 18.41.
  expect estimate(days, :textbook) == Estimate { low: 109, best: 200, high: 368 }
}

test "several days are pooled, and a bird with two bands counts once" {
  days = days_of([(:red, ids(1, 20)), (:blue, ids(16, 45)), (:red, [16, 30] + ids(46, 54))])
  expect banded_count(days) == 54
  expect recapture_count(days) == 7
  expect pairings(days, :textbook) == 30 * 20 + 11 * 45
  expect estimate(days, :textbook)?.best == 156
}

test "the estimate is raised to the number banded, when the ratio gives less" {
  // The ratio is (1 + 100) / 2.
  days = days_of([(:red, [1]), (:red, [1]), (:red, ids(1, 100))])
  expect estimate(days, :textbook)?.best == 100 and estimate(days, :textbook)?.low == 100
}

test "the spotters' pairings are their sightings, times the birds that the traps had banded" {
  days = game_of(7, watched_week[..2]).days
  expect pairings(days, :spotters) == 51 * 59 and banded_met(days, :spotters) == 7
}
