// The textbook's and the spotters' estimates of the population, both by Schnabel's method. This
// file is given the player's days and doesn't import the town, so it has no way to peek.
import ./catches { Day, Encounter, banded_among, banded_count, first_catches }

// Whose figure it is.
pub type Source = textbook | spotters

// The best guess, and the range that would hold the truth 19 times in 20 if all birds were alike.
pub data Estimate { low: Int, best: Int, high: Int } where low <= best <= high

// The textbook goes by the birds that were caught, and the spotters by those that they saw. The
// claims use this, and the code uses `sample`, so that one slip can't change both.
pub spec fn own_birds(day: Day, source: Source) -> [Encounter] {
  if source == :textbook { day.captures } else { day.sightings }
}

fn sample(day: Day, source: Source) -> [Encounter] {
  match source {
    :textbook => day.captures
    :spotters => day.sightings
  }
}

// Each day's birds met, times the number that had bands that morning, added up.
fn pairings(days: [Day], source: Source) -> Int {
  claim result
    == range_list(0, days.size).sum(i => own_birds(days[i], source).size * first_catches(days[..i]))

  var total = 0
  for i, day in days { total += sample(day, source).size * banded_count(days[..i]) }
  total
}

// A banded bird that's met on two days counts twice.
fn banded_met(days: [Day], source: Source) -> Int {
  claim result == days.sum(day => own_birds(day, source).count(met => met.worn.size > 0))

  days.sum(day => banded_among(sample(day, source)))
}

pub fn estimate(days: [Day], source: Source) -> Estimate? {
  // It declines to give a number exactly when none of its birds has arrived wearing a band.
  claim (result is none) == every day in days {
    every met in own_birds(day, source) { met.worn.is_empty() }
  }

  // It's Schnabel's ratio, to the nearest bird.
  claim if result is some(found) {
    found.best == max(
      first_catches(days),
      (2 * pairings(days, source) + banded_met(days, source)) / (2 * banded_met(days, source)),
    )
  }

  // The player is never told that there may be fewer birds than they've banded by now.
  claim if result is some(found) { first_catches(days) <= found.low <= found.best <= found.high }

  schnabel(pairings(days, source), banded_met(days, source), banded_count(days))
}

// The ratio of `pairs` to `recaptures`, and its range, neither of which goes below `banded`.
fn schnabel(pairs: Int, recaptures: Int, banded: Int) -> Estimate? {
  if recaptures == 0 { return none }

  best = max(banded, (2 * pairs + recaptures) / (2 * recaptures))
  (fewest, most) = likely_recaptures(recaptures)
  Estimate {
    low: (F64(pairs) / most).round().to_int_clamped(banded, best),
    best,
    high: (F64(pairs) / fewest).round().to_int_clamped(low: best),
  }
}

// The recaptures that luck might as easily have brought. These are Ricker's 95% limits for a
// Poisson count.
fn likely_recaptures(recaptures: Int) -> (F64, F64) {
  middle = F64(recaptures) + 1.92
  spread = 1.96 * (F64(recaptures) + 0.96).sqrt()
  (middle - spread, middle + spread)
}

// A record also has its bird's id, and the largest id would hint at the truth. So a whole estimate,
// with its range, depends on just how many birds were banded each day, how many its own source met,
// and how many of those had bands.
pub proof fn only_tallies_count(days: [Day], others: [Day], source: Source) {
  require days.size == others.size
  require every i, day in days {
    first_catches([day]) == first_catches([others[i]])
      and own_birds(day, source).size == own_birds(others[i], source).size
      and own_birds(day, source).count(met => met.worn.size > 0)
        == own_birds(others[i], source).count(met => met.worn.size > 0)
  }

  claim estimate(days, source) == estimate(others, source)

  prove every n in 0..=days.size { first_catches(days[..n]) == first_catches(others[..n]) }
  prove first_catches(days) == first_catches(others)
  prove pairings(days, source) == pairings(others, source)
}
