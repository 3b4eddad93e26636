const market = Plan { squares: [:market], band: :red }

test "a day that two tabs both play is only played once" {
  var saved = Archive()
  saved.add_plan(7, 0, market)
  saved.add_plan(7, 0, Plan { squares: [:mill], band: :blue })
  expect saved.replay(7).days.map(day => day.plan) == [market]
  expect saved.replay(8).days.is_empty()
}

test "a plan or a report from a tab that's behind leaves the filed report alone" {
  var saved = Archive()
  saved.add_plan(7, 0, market)
  saved.add_report(7, Report { low: 230, high: 330 })
  saved.add_plan(7, 1, market)
  saved.add_report(7, Report { low: 330, high: 330 })
  expect saved.replay(7).days.size == 1 and saved.replay(7).report == Report { low: 230, high: 330 }
}

test "a game that's saved and read back has the same catches" (plans: List<Plan>, report: Report) {
  var saved = Archive(), game = Census(7)
  for day, plan in plans {
    saved.add_plan(7, day, plan)
    game.run_day(plan)
  }

  saved.add_report(7, report)
  game.file(report)
  restored = json.decode<Archive>(json.encode(saved))
  expect restored.replay(7).days == game.days
  expect restored.scores().first() == game.points()
}
