// The proof that watching disturbs nothing: first the whole of it, and then its steps. It rests on
// `Town.trap`, which claims that a day's catches and luck go by the traps alone.
import ./birds { Band }
import ./catches { Day, Plan }
import ./census { Census }
import ./clues { ColorShare, color_share, color_shares, since }
import ./estimates { estimate }
import ./history { played }
import ./town { Town, TownNumber }

// Two games with the same traps and colors go the same way, wherever their spotters stood.
pub proof fn watching_disturbs_nothing(number: TownNumber, plans: [Plan], others: [Plan]) {
  require same_traps(plans, others)

  // They have the same birds, flocks and catches.
  claim if (played(number, plans), played(number, others)) is (some(game), some(other)) {
    go_alike(game, other)
  }

  // So they have the same figure from the textbook, and the same rows and totals for the colors.
  claim if (played(number, plans), played(number, others)) is (some(game), some(other)) {
    same_figures(game.days, other.days)
  }

  same_traps_give_same_game(number, plans, others)
  if (played(number, plans), played(number, others)) is (some(game), some(other)) {
    same_catches_give_same_figures(game.days, other.days)
  }
}

spec fn same_traps(plans: [Plan], others: [Plan]) -> Bool {
  plans.size == others.size and every i, plan in plans {
    plan.baited == others[i].baited and plan.band == others[i].band
  }
}

spec fn same_catches(days: [Day], others: [Day]) -> Bool {
  days.size == others.size and every i, day in days {
    day.captures == others[i].captures and day.plan.band == others[i].plan.band
  }
}

spec fn go_alike(game: Census, other: Census) -> Bool {
  identical(game.town, other.town)
    and game.report is none
    and other.report is none
    and game.busy_squares == other.busy_squares
    and same_catches(game.days, other.days)
}

spec fn same_figures(days: [Day], others: [Day]) -> Bool {
  same_textbook = if estimate(days, :textbook) returns found
      and estimate(others, :textbook) returns other {
    found == other
  }

  same_rows = if color_shares(days) returns rows and color_shares(others) returns other {
    rows == other
  }

  same_totals = every color: ColorShare {
    if color.suggests(days) returns found and color.suggests(others) returns other {
      found == other
    }
  }

  same_textbook and same_rows and same_totals
}

// The town and the day that come of a plan. A claim can't call `trap`, which edits its town.
fn trapped(town: Town, plan: Plan) -> (Town, Day)? {
  var after = copy town
  day = after.trap(plan)
  (after, day)
}

proof fn same_traps_give_same_day(town: Town, plan: Plan, other: Plan) {
  require plan.baited == other.baited and plan.band == other.band
  claim if (trapped(town, plan), trapped(town, other))
      is (some((first, day)), some((second, other_day))) {
    identical(first, second) and day.captures == other_day.captures
  }
}

proof fn same_traps_give_same_game(number: TownNumber, plans: [Plan], others: [Plan]) {
  require same_traps(plans, others)
  claim if (played(number, plans), played(number, others)) is (some(game), some(other)) {
    go_alike(game, other)
  }

  if plans.size > 0 {
    last = plans.size - 1
    same_traps_give_same_game(number, plans[..last], others[..last])
    if played(number, plans[..last]) is some(morning) {
      same_traps_give_same_day(morning.town, plans[last], others[last])
    }
  }
}

proof fn same_catches_give_same_figures(days: [Day], others: [Day]) {
  require same_catches(days, others)
  claim same_figures(days, others)

  estimates.only_tallies_count(days, others, :textbook)
  prove every band: Band {
    if color_share(days, band) returns share and color_share(others, band) returns other {
      share == other
    }
  } by {
    prove since(days, band) == since(others, band)
  }
}
