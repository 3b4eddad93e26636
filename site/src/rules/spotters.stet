// What the spotters make of the birds that they've seen. Like the textbook, this file is given the
// player's days and doesn't import the town.
import ./catches { Day, banded_among }
import ./squares { Square }
import ./textbook { Estimate }

// One spotter's day, counting from 0.
pub data Watch { day: Int, square: Square, seen: Int, banded: Int }

// By day, and then in reading order.
pub fn watches(days: [Day]) -> List<Watch> {
  var found = List<Watch>()
  for i, day in days {
    for square in Square.all {
      if not day.plan.watched.has(square) { continue }
      seen = day.met_in(square)
      found.push(Watch { day: i, square, seen: seen.size, banded: banded_among(seen) })
    }
  }

  found
}

pub fn went_out(days: [Day]) -> Bool { days.any(day => not day.plan.watched.is_empty()) }

// A bird that's seen on two days counts twice.
fn banded_sightings(days: [Day]) -> Int {
  claim result == days.sum(day => day.sightings.count(sighting => sighting.worn.size > 0))

  days.sum(day => banded_among(day.sightings))
}

// Each day's birds seen, times the number that had bands that morning, added up.
fn pairings(days: [Day]) -> Int {
  claim result
    == range_list(0, days.size).sum(i => days[i].sightings.size * textbook.first_catches(days[..i]))

  var total = 0
  for i, day in days {
    total += day.sightings.size * textbook.banded_count(days[..i])
  }

  total
}

pub fn estimate(days: [Day]) -> Estimate? {
  // There's no number exactly when no banded bird has been seen.
  claim (result is none) == every day in days {
    every sighting in day.sightings { sighting.worn.is_empty() }
  }

  // It's the ratio, to the nearest bird.
  claim if result is some(found) {
    found.best == max(
      textbook.first_catches(days),
      (2 * pairings(days) + banded_sightings(days)) / (2 * banded_sightings(days)),
    )
  }

  // The player is never told that there may be fewer birds than they've banded by now.
  claim if result is some(found) {
    textbook.first_catches(days) <= found.low <= found.best <= found.high
  }

  textbook.schnabel(pairings(days), banded_sightings(days), textbook.banded_count(days))
}

// A sighting has its bird's id too, so this rules out a peek: the whole estimate depends on just
// how many birds were banded and seen each day, and how many of those that were seen had bands.
pub proof fn only_tallies_count(days: [Day], others: [Day]) {
  require days.size == others.size
  require every i, day in days {
    textbook.first_catches([day]) == textbook.first_catches([others[i]])
      and day.sightings.size == others[i].sightings.size
      and day.sightings.count(it => it.worn.size > 0)
        == others[i].sightings.count(it => it.worn.size > 0)
  }

  claim estimate(days) == estimate(others)

  prove every n in 0..=days.size {
    textbook.first_catches(days[..n]) == textbook.first_catches(others[..n])
  }

  prove textbook.first_catches(days) == textbook.first_catches(others)
  prove pairings(days) == pairings(others)
}
