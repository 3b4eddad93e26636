// The two limits on a count's spotters: six in a week, and none until some bird has a band.
import ./catches { Plan, spotter_count }
import ./census { Census }
import ./history
import ./town { TownNumber }

pub fn allow(number: TownNumber, plans: [Plan]) -> Bool {
  plans.sum(plan => plan.watched.size) <= spotter_count and bands_came_first(number, plans)
}

// This runs on each town of a save that's read, so it plays no more days than it has to.
pub fn bands_came_first(number: TownNumber, plans: [Plan]) -> Bool {
  claim every i, plan in plans {
    if result and plan.watched.size > 0 and history.played(number, plans[..i]) is some(morning) {
      morning.has_bands()
    }
  }

  first_watch = plans.find_where(plan => not plan.watched.is_empty()) else return true

  // Birds keep their bands, so only the first watch has to be looked at.
  prove every i in first_watch..plans.size {
    if history.played(number, plans[..i]) is some(later) {
      history.played(number, plans[..first_watch]) is some(first)
        and (not first.has_bands() or later.has_bands())
    }
  }

  catches_a_bird(number, plans[..first_watch])
}

fn catches_a_bird(number: TownNumber, plans: [Plan]) -> Bool {
  claim if history.played(number, plans) is some(played) { result == played.has_bands() }

  var game = Census(number)
  for done, plan in plans {
    invariant identical(history.played(number, plans[..done]), some(game)) and not game.has_bands()

    game.run_day(plan)
    if game.has_bands() {
      proof history.later_plans_keep_the_past(number, plans, done + 1)
      return true
    }
  }

  false
}
