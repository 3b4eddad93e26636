// The textbook's estimate of the population, by Schnabel's method. This file is given the player's
// catches and doesn't import the town, so it has no way to peek.
import ./catches { Day, banded_among }

pub spec fn first_catches(days: [Day]) -> Int {
  days.sum(day => day.captures.count(capture => capture.worn.size == 0))
}

// How many different birds have been caught.
pub fn banded_count(days: [Day]) -> Int {
  claim result == first_catches(days)

  days.sum(day => day.captures.count(capture => not capture.had_band()))
}

pub fn recapture_count(days: [Day]) -> Int {
  // Every other catch is a recapture.
  claim result == days.sum(day => day.captures.size) - first_catches(days)

  days.sum(day => banded_among(day.captures))
}

// Each day's catch, times the number of birds that had bands that morning, added up.
pub fn pairings(days: [Day]) -> Int {
  claim result
    == range_list(0, days.size).sum(i => days[i].captures.size * first_catches(days[..i]))

  var total = 0
  for i, day in days { total += day.captures.size * banded_count(days[..i]) }
  total
}

// The best guess, and the range that would hold the truth 19 times in 20 if all birds were alike.
pub data Estimate { low: Int, best: Int, high: Int } where low <= best <= high

pub fn estimate(days: [Day]) -> Estimate? {
  // It declines to give a number exactly when no bird has arrived wearing a band.
  claim (result is none) == every day in days {
    every capture in day.captures { capture.worn.is_empty() }
  }

  // It's Schnabel's ratio, to the nearest bird.
  claim if result is some(found) {
    found.best == max(
      banded_count(days),
      (2 * pairings(days) + recapture_count(days)) / (2 * recapture_count(days)),
    )
  }

  // The player is never told that there may be fewer birds than they've banded.
  claim if result is some(found) { banded_count(days) <= found.low <= found.best <= found.high }

  schnabel(pairings(days), recapture_count(days), banded_count(days))
}

// The ratio of `pairs` to `recaptures`, and its range, neither of which goes below `banded`.
pub fn schnabel(pairs: Int, recaptures: Int, banded: Int) -> Estimate? {
  if recaptures == 0 { return none }

  best = max(banded, (2 * pairs + recaptures) / (2 * recaptures))
  (fewest, most) = likely_recaptures(recaptures)
  Estimate {
    low: (F64(pairs) / most).round().to_int_clamped(banded, best),
    best,
    high: (F64(pairs) / fewest).round().to_int_clamped(low: best),
  }
}

// The recaptures that luck might as easily have brought. These are Ricker's 95% limits for a
// Poisson count.
fn likely_recaptures(recaptures: Int) -> (F64, F64) {
  middle = F64(recaptures) + 1.92
  spread = 1.96 * (F64(recaptures) + 0.96).sqrt()
  (middle - spread, middle + spread)
}

// A record also has its bird's id, and the largest id would hint at the truth. So the whole
// estimate, with its range, depends on just how many birds came each day, and how many of those had
// bands.
pub proof fn only_tallies_count(days: [Day], others: [Day]) {
  require days.size == others.size
  require every i, day in days {
    day.captures.size == others[i].captures.size
      and first_catches([day]) == first_catches([others[i]])
  }

  claim estimate(days) == estimate(others)

  prove every n in 0..=days.size { first_catches(days[..n]) == first_catches(others[..n]) }
  prove first_catches(days) == first_catches(others)
  prove pairings(days) == pairings(others)
}
