// Which town to offer next.
import ./archive { Archive }
import ./town { TownNumber }

// The first town from `start` on, going round, that has no count and isn't on show.
pub fn pick(saved: Archive, on_show: TownNumber, start: TownNumber) -> TownNumber {
  claim never panics

  // It hasn't been played, so long as there's such a town, and it's another, if there's another.
  claim every number: TownNumber {
    if not saved.has_count(number) {
      not saved.has_count(result) and (number == on_show or result != on_show)
    }
  }

  // So any such town can come up.
  claim if start != on_show and not saved.has_count(start) { result == start }

  for number in start..=town.last_number {
    if number != on_show and not saved.has_count(number) { return number }
  }

  for number in 1..start {
    if number != on_show and not saved.has_count(number) { return number }
  }

  if saved.has_count(on_show) { start } else { on_show }
}
