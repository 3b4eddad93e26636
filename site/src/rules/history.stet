// How one moment of a game follows from another. Only claims use this file.
import ./birds { Bird }
import ./catches { Day, Plan }
import ./census { Census }
import ./clues
import ./estimates
import ./town { TownNumber }

// The game that comes of playing these plans in turn.
pub spec fn played(number: TownNumber, plans: [Plan]) -> Census? {
  last = plans.last() else return unplayed(number)
  after_day(try played(number, plans[..plans.size - 1]), last)
}

// These are for `played`. To a proof, each gives none only if it doesn't return.
fn unplayed(number: TownNumber) -> Census? { Census(number) }

fn after_day(game: Census, plan: Plan) -> Census? {
  var next = copy game
  next.run_day(plan)
  next
}

// The later game has all of the earlier one's days, and the same birds, which still wear the bands
// that they had.
pub spec fn keeps_the_past(earlier: Census, later: Census) -> Bool {
  starts_with(later.days, earlier.days)
    and later.town.birds.size == earlier.town.birds.size
    and every id, bird in earlier.town.birds {
      later.town.birds[id] == Bird { ..bird, bands: later.town.birds[id].bands }
        and starts_with(later.town.birds[id].bands, bird.bands)
    }
}

pub spec fn starts_with<T: Equal>(whole: [T], start: [T]) -> Bool {
  start.size <= whole.size and whole[..start.size] == start
}

pub proof fn later_plans_keep_the_past(number: TownNumber, plans: [Plan], done: Int) {
  require 0 <= done <= plans.size
  claim if played(number, plans) is some(later) {
    played(number, plans[..done]) is some(earlier) and keeps_the_past(earlier, later)
  }

  if done < plans.size {
    later_plans_keep_the_past(number, plans[..plans.size - 1], done)
  }
}

// Watching never disturbs a bird. Two games with the same traps and colors have the same town, and
// the same catches on each day, wherever their spotters stood.
pub proof fn spotters_change_nothing(number: TownNumber, plans: [Plan], others: [Plan]) {
  require plans.size == others.size
  require every i, plan in plans {
    plan.baited == others[i].baited and plan.band == others[i].band
  }

  claim if (played(number, plans), played(number, others)) is (some(game), some(other)) {
    identical(game.town, other.town)
      and game.report is none
      and other.report is none
      and game.busy_squares == other.busy_squares
      and game.days.size == other.days.size
      and every i, day in game.days {
        day.captures == other.days[i].captures and day.plan.band == other.days[i].plan.band
      }
  }

  if plans.size > 0 {
    spotters_change_nothing(number, plans[..plans.size - 1], others[..others.size - 1])
    if played(number, plans[..plans.size - 1]) is some(morning) {
      town.spotters_change_no_day(morning.town, plans[plans.size - 1], others[plans.size - 1])
    }
  }
}

// So the textbook's figure is the same too.
pub proof fn spotters_leave_the_textbook_alone(days: [Day], others: [Day]) {
  require days.size == others.size
  require every i, day in days { day.captures == others[i].captures }
  claim estimates.estimate(days, :textbook) == estimates.estimate(others, :textbook)

  estimates.only_tallies_count(days, others, :textbook)
}

// And so are the colors' rows, and their totals.
pub proof fn spotters_leave_the_colors_alone(number: TownNumber, plans: [Plan], others: [Plan]) {
  require plans.size == others.size
  require every i, plan in plans {
    plan.baited == others[i].baited and plan.band == others[i].band
  }

  claim if (played(number, plans), played(number, others)) is (some(game), some(other)) {
    if clues.color_shares(game.days) returns rows
        and clues.color_shares(other.days) returns other_rows {
      rows == other_rows
    }
  }

  claim if (played(number, plans), played(number, others)) is (some(game), some(other)) {
    every color: clues.ColorShare {
      if color.suggests(game.days) returns found and color.suggests(other.days) returns same {
        found == same
      }
    }
  }

  spotters_change_nothing(number, plans, others)
  if (played(number, plans), played(number, others)) is (some(game), some(other)) {
    clues.only_traps_count(game.days, other.days)
  }
}
