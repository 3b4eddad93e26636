// Where the spotters stood, and how many birds they saw there.
import ./catches { Day, banded_among }
import ./squares { Square }

// One spotter's day, counting from 0.
pub data Watch { day: Int, square: Square, seen: Int, banded: Int }

// By day, and then in reading order.
pub fn watches(days: [Day]) -> List<Watch> {
  var found = List<Watch>()
  for i, day in days {
    for square in Square.all {
      if not day.plan.watched.has(square) { continue }
      seen = day.met_in(square)
      found.push(Watch { day: i, square, seen: seen.size, banded: banded_among(seen) })
    }
  }

  found
}

pub fn went_out(days: [Day]) -> Bool { days.any(day => not day.plan.watched.is_empty()) }
