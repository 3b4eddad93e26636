import ./samples { archive_of, watched_week }

const market = Plan { baited: [:market], band: :red }

test "a day that two tabs both play is only played once" {
  var saved = Archive()
  saved.add_plan(7, 0, market)
  saved.add_plan(7, 0, Plan { baited: [:mill], band: :blue })
  expect saved.replay(7).days.map(day => day.plan) == [market]
  expect saved.replay(8).days.is_empty()
}

test "a plan or a report from a tab that's behind leaves the filed report alone" {
  var saved = Archive()
  saved.add_plan(7, 0, market)
  saved.add_report(7, Report { low: 230, high: 330 })
  saved.add_plan(7, 1, market)
  saved.add_report(7, Report { low: 330, high: 330 })
  expect saved.replay(7).days.size == 1 and saved.replay(7).report == Report { low: 230, high: 330 }
}

test "a game that's saved and read back has the same catches" (plans: List<Plan>, report: Report) {
  var saved = Archive(), game = Census(7)
  for day, drawn in plans {
    plan = if game.can_send(drawn.watched.size) { drawn } else { Plan { ..drawn, watched: [] } }
    saved.add_plan(7, day, plan)
    game.run_day(plan)
  }

  saved.add_report(7, report)
  game.file(report)
  restored = json.decode<Archive>(json.encode(saved))
  expect restored.replay(7).days == game.days
  expect restored.scores().first() == game.points()
}

type Step = plan(day: u8, plan: Plan) | report(Report)

test "an archive of several towns reads back as it was saved" (steps: List<(Bool, Step)>) {
  var saved = Archive()
  for (is_first_town, step) in steps {
    number: TownNumber = if is_first_town { 1 } else { town.last_number }
    match step {
      :plan(day, plan) => saved.add_plan(number, day % 3, plan)
      :report(report) => saved.add_report(number, report)
    }
  }

  expect json.decode<Archive>(json.encode(saved)) == saved
}

test "what a tab couldn't save is kept only where it goes on from the saved count" {
  (hall, mill) = (Plan { ..market, baited: [:hall] }, Plan { ..market, baited: [:mill] })
  report = Report { low: 300, high: 350 }
  var own = archive_of([7], [market, hall, hall])
  own.add_report(7, report)

  cases: List<(List<Plan>, Bool, Bool)> = [
    ([], false, true),
    ([market, hall], false, true),
    ([market, hall, hall], false, true),
    ([market, mill], false, false),
    ([market, hall, hall, mill], false, false),
    ([market], true, false),
  ]
  (days, is_reported, is_kept) = each(cases)
  var saved = archive_of([7], days)
  if is_reported { saved.add_report(7, Report { low: 1, high: 2 }) }
  saved.add_plan(8, 0, mill)
  expected = if is_kept { own.replay(7) } else { saved.replay(7) }
  saved.add_unsaved(own)
  expect saved.replay(7).days == expected.days and saved.replay(7).report == expected.report
  expect saved.replay(8).days.size == 1
}

test "a move stands if it follows the saved days, or if another tab has made the same one" {
  (hall, mill) = (Plan { ..market, baited: [:hall] }, Plan { ..market, baited: [:mill] })
  (wednesday, report) = (Move.day(2, hall), Move.report(Report { low: 300, high: 350 }))

  // This tab couldn't save its Tuesday, at the Town Hall.
  own = archive_of([7], [market, hall])
  cases: List<(List<Plan>, Move, Bool, List<Plan>)> = [
    ([market], wednesday, true, [market, hall, hall]),
    ([market, hall, hall], wednesday, true, [market, hall, hall]),
    ([market, hall, mill], wednesday, false, [market, hall, mill]),
    ([market, mill], wednesday, false, [market, mill]),
    ([market], report, true, [market, hall]),
    ([market, hall, mill], report, false, [market, hall, mill]),
  ]
  (before, move, stands, after) = each(cases)
  var saved = archive_of([7], before)
  expect saved.settle(7, move, own) == stands and saved.diary_of(7).plans == after
  expect (saved.diary_of(7).report is not none) == (stands and move == report)
}

const saved_week = """
  [\{"squares":["hall","statue","market","church"],"band":"red"},
  \{"squares":["hall","statue","bakery","park"],"band":"blue"},
  \{"squares":["mill","school","market","cinema"],"band":"red"},
  \{"squares":["hall","observatory","station","lighthouse"],"band":"green"},
  \{"squares":["church","statue","park","bakery"],"band":"pink"},
  \{"squares":["hall","school","market","cinema"],"band":"violet"}]
  """

// These figures were recorded from the game as it was released, in a town of each character. If one
// changes, so do the games that people have saved and shared.
test "a week that was saved long ago still catches the same birds" {
  (number, birds, catches, sum_of_ids) = each(
    (7, 330, [51, 62, 43, 41, 94, 73], 59117),
    (1, 331, [48, 91, 59, 91, 68, 84], 69249),
    (2, 150, [30, 19, 23, 19, 15, 27], 10064),
    (868, 120, [21, 24, 27, 16, 21, 14], 7965),
    (4, 199, [32, 49, 41, 48, 54, 44], 26764),
    (1330, 420, [69, 76, 56, 73, 82, 130], 93505),
    (96, 120, [26, 17, 24, 15, 20, 17], 7458),
    (9, 120, [15, 20, 19, 15, 23, 19], 6640),
  )
  diary = `{"plans":` + saved_week + `,"report":{"low":100,"high":420}}`
  game = json.decode<Archive>(`{"diaries":` + "[[{number},{diary}]]}").replay(number)
  expect game.town.birds.size == birds and game.report == Report { low: 100, high: 420 }
  expect game.days.map(day => day.captures.size) == catches
  expect game.days.sum(day => day.captures.sum(capture => capture.bird)) == sum_of_ids
}

test "counts are listed by days, then the one in its parade, then by points" {
  (hit, miss) = (Report { low: 300, high: 350 }, Report { low: 1, high: 2 })
  var saved = archive_of([1330, 12, 9, 7, 5, 1], [market])
  saved.add_plan(12, 1, market)
  saved.add_report(1330, miss)
  saved.add_report(7, hit)
  saved.add_report(1, miss)
  expect saved.counts(none).map(row => row.number) == [12, 5, 9, 7, 1, 1330]
  expect saved.counts(1330).map(row => (row.number, row.standing)) == [
    (12, :unfinished(2)),
    (5, :unfinished(1)),
    (9, :unfinished(1)),
    (1330, :in_parade(miss)),
    (7, :judged(hit, 330, 814)),
    (1, :judged(miss, 331, 0)),
  ]
}

test "a town whose only plan was refused has no row" {
  var saved = Archive()
  saved.add_plan(7, 3, market)
  expect saved.counts(none).is_empty() and not saved.has_count(7)
}

test "a new town skips those with a count and the one on show, and goes round at the end" {
  var saved = Archive()
  saved.add_plan(99_998, 0, market)
  saved.add_report(1, Report { low: 1, high: 500 })
  expect saved.new_town(on_show: 99_999, start: 99_998) == 2
  expect saved.new_town(on_show: 2, start: 99_998) == 99_999
}

test "the last town without a count is always picked, and after that any is" {
  var saved = Archive()
  for number in 1..=town.last_number {
    if number != 12 { saved.add_plan(number, 0, market) }
  }

  for start in [1, 12, 13, 99_999] {
    expect saved.new_town(on_show: 7, start: start) == 12
      and saved.new_town(on_show: 12, start: start) == 12
  }

  saved.add_plan(12, 0, market)
  expect saved.new_town(on_show: 7, start: 500) == 500
}

const market_and_mill = Plan { ..market, watched: [:mill] }

test "a day with a seventh spotter isn't saved, but its traps alone are" {
  var saved = archive_of([7], watched_week)
  saved.add_plan(7, 4, market_and_mill)
  expect saved.replay(7).days.size == 4 and saved.replay(7).spotters_left() == 0
  saved.add_plan(7, 4, market)
  expect saved.replay(7).days.size == 5
}

// In town 9, this catches nothing on Monday.
const roxy = Plan { baited: [:cinema], band: :red }

test "a day with a spotter isn't saved until some bird has a band" {
  expect archive_of([7], [market_and_mill]).replay(7).days.is_empty()
  expect archive_of([9], [roxy, market_and_mill]).replay(9).days.size == 1
  late = archive_of([9], [roxy, Plan { baited: [:hall], band: :red }, market_and_mill])
  expect json.decode<Archive>(json.encode(late)).replay(9).days.size == 3
}

test "a day without spotters is saved as it always was" {
  expect json.encode(archive_of([7], [market, market_and_mill]))
    == `{"latest":7,"diaries":[[7,{"plans":[{"squares":["market"],"band":"red"},`
      + `{"squares":["market"],"band":"red","watched":["mill"]}]}]]}`
}

fn day_of(traps: [Str], watched: [Str]) -> Text {
  json.fill(`{"squares":?,"band":"red","watched":?}`, traps, watched)
}

fn can_be_read(number: Int, days: [Text]) -> Bool {
  diary = `{"plans":[` + days.join(",") + "]}"
  json.try_decode<Archive>(`{"diaries":` + "[[{number},{diary}]]}") is not none
}

test "a save that breaks a limit on spotters can't be read" {
  (monday, three) = (day_of(["cinema"], []), day_of(["hall"], ["mill", "park", "market"]))
  expect can_be_read(7, [monday, three, three])
  expect not can_be_read(7, [monday, three, three, day_of(["hall"], ["mill"])])
  expect not can_be_read(7, [monday, day_of(["hall", "statue"], ["mill", "park", "market"])])
  expect not can_be_read(7, [monday, day_of(["hall"], ["hall"])])
  expect not can_be_read(7, [monday, day_of(["hall"], ["mill", "mill"])])
  expect not can_be_read(7, [monday, day_of([], ["mill"])])

  // In these, no bird has a band yet.
  expect not can_be_read(7, [three]) and not can_be_read(9, [monday, three])
}
