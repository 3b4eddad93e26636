// How one moment of a game follows from another. Only claims use this file.
import ./birds { Bird }
import ./catches { Plan }
import ./census { Census }
import ./town { TownNumber }

// The game that comes of playing these plans in turn.
pub spec fn played(number: TownNumber, plans: [Plan]) -> Census? {
  last = plans.last() else return unplayed(number)
  after_day(try played(number, plans[..plans.size - 1]), last)
}

// These are for `played`. To a proof, each gives none only if it doesn't return.
fn unplayed(number: TownNumber) -> Census? { Census(number) }

fn after_day(game: Census, plan: Plan) -> Census? {
  var next = copy game
  next.run_day(plan)
  next
}

// The later game has all of the earlier one's days, and the same birds, which still wear the bands
// that they had.
pub spec fn keeps_the_past(earlier: Census, later: Census) -> Bool {
  starts_with(later.days, earlier.days)
    and later.town.birds.size == earlier.town.birds.size
    and every id, bird in earlier.town.birds {
      later.town.birds[id] == Bird { ..bird, bands: later.town.birds[id].bands }
        and starts_with(later.town.birds[id].bands, bird.bands)
    }
}

pub spec fn starts_with<T: Equal>(whole: [T], start: [T]) -> Bool {
  start.size <= whole.size and whole[..start.size] == start
}

pub proof fn later_plans_keep_the_past(number: TownNumber, plans: [Plan], done: Int) {
  require 0 <= done <= plans.size
  claim if played(number, plans) is some(later) {
    played(number, plans[..done]) is some(earlier) and keeps_the_past(earlier, later)
  }

  if done < plans.size {
    later_plans_keep_the_past(number, plans[..plans.size - 1], done)
  }
}
