import ./character { Character }
import ./samples { game_of }

const center = Plan { baited: [:hall, :statue, :church, :market], band: :red }

test "there's no seventh day" {
  var count = Census(3)
  for _ in 0..8 { count.run_day(center) }
  expect count.days.size == 6 and not count.can_trap()
}

test "a report ends the count, and can't be changed" {
  var count = Census(3)
  count.run_day(center)
  expect count.points() is none
  count.file(Report { low: 1, high: 500 })
  count.file(Report.nearest(count.town.birds.size, count.town.birds.size))
  count.run_day(center)
  expect count.points() == 1 and count.days.size == 1
}

// This visits every square twice in a week.
fn sweep(day: Int) -> Plan {
  Plan { baited: Square.all.filter(square => Int(square) % 3 == day % 3), band: Band.all[day] }
}

// The textbook's answer as a percentage of the truth, averaged over twelve towns of one kind.
fn textbook_percent(is_wanted: fn(Character) -> Bool, plan_for: fn(Int) -> Plan) -> Int {
  var percents = List<Int>()
  for number in 1..=200 {
    var count = Census(number)
    if not is_wanted(count.town.character) { continue }
    for day in 0..week_length { count.run_day(plan_for(day)) }
    estimate = estimates.estimate(count.days, :textbook) else panic("a whole week had no recapture")
    percents.push(100 * estimate.best / count.town.birds.size)
    if percents.size == 12 { break }
  }

  percents.sum() / percents.size
}

test "the textbook is close when the birds are alike and every square is tried" {
  expect 92 <= textbook_percent(kind => not kind.is_greedy and not kind.is_wary, sweep) <= 112
}

test "greedy regulars make the textbook guess low" {
  expect textbook_percent(kind => kind.is_greedy and not kind.is_wary, sweep) <= 85
}

test "wary birds make the textbook guess high" {
  expect textbook_percent(kind => kind.is_wary and not kind.is_greedy, sweep) >= 120
}

test "greedy regulars outweigh wary birds, as the baker says" {
  expect textbook_percent(kind => kind.is_greedy and kind.is_wary, sweep) <= 95
}

test "never moving the traps makes the textbook guess low" {
  expect textbook_percent(kind => not kind.is_greedy and not kind.is_wary, _ => center) <= 75
}

test "a spotter counts the birds in its square, and their bands" {
  var count = Census(7)
  count.run_day(center)
  count.run_day(Plan { baited: [:hall, :statue], band: :blue, watched: [:market, :park] })
  seen = [Square.market, :park].map(square => count.days[1].met_in(square))
  expect seen.map(birds => (birds.size, birds.count(bird => bird.had_band()))) == [(18, 6), (41, 1)]
  expect count.days[1].captures.size == 36 and catches.banded_count(count.days) == 74
}

test "a week goes the same way with spotters as without" (number: TownNumber, plans: List<Plan>) {
  watched = game_of(number, plans)
  unwatched = game_of(number, plans.map(plan => Plan { ..plan, watched: [] }))
  expect watched.town.birds == unwatched.town.birds
    and watched.busy_squares == unwatched.busy_squares
  expect watched.days.map(day => day.captures) == unwatched.days.map(day => day.captures)
}
