import ./career
import ./samples { archive_of, market }

test "a day that two tabs both play is only played once" {
  var saved = Archive()
  saved.add_plan(7, 0, market)
  saved.add_plan(7, 0, Plan { baited: [:mill], band: :blue })
  expect saved.replay(7).days.map(day => day.plan) == [market]
  expect saved.replay(8).days.is_empty()
}

test "a plan or a report from a tab that's behind leaves the filed report alone" {
  var saved = Archive()
  saved.add_plan(7, 0, market)
  saved.add_report(7, Report { low: 230, high: 330 })
  saved.add_plan(7, 1, market)
  saved.add_report(7, Report { low: 330, high: 330 })
  expect saved.replay(7).days.size == 1 and saved.replay(7).report == Report { low: 230, high: 330 }
}

test "a game that's saved and read back has the same catches" (plans: List<Plan>, report: Report) {
  var saved = Archive(), game = Census(7)
  for day, drawn in plans {
    plan = if game.can_send(drawn.watched.size) { drawn } else { Plan { ..drawn, watched: [] } }
    saved.add_plan(7, day, plan)
    game.run_day(plan)
  }

  saved.add_report(7, report)
  game.file(report)
  restored = json.decode<Archive>(json.encode(saved))
  expect restored.replay(7).days == game.days
  expect career.scores(restored).first() == game.points()
}

type Step = plan(day: u8, plan: Plan) | report(Report)

test "an archive of several towns reads back as it was saved" (steps: List<(Bool, Step)>) {
  var saved = Archive()
  for (is_first_town, step) in steps {
    number: TownNumber = if is_first_town { 1 } else { town.last_number }
    match step {
      :plan(day, plan) => saved.add_plan(number, day % 3, plan)
      :report(report) => saved.add_report(number, report)
    }
  }

  expect json.decode<Archive>(json.encode(saved)) == saved
}

const saved_week = """
  [\{"squares":["hall","statue","market","church"],"band":"red"},
  \{"squares":["hall","statue","bakery","park"],"band":"blue"},
  \{"squares":["mill","school","market","cinema"],"band":"red"},
  \{"squares":["hall","observatory","station","lighthouse"],"band":"green"},
  \{"squares":["church","statue","park","bakery"],"band":"pink"},
  \{"squares":["hall","school","market","cinema"],"band":"violet"}]
  """

// These figures were recorded from the game as it was released, in a town of each character. If one
// changes, so do the games that people have saved and shared.
test "a week that was saved long ago still catches the same birds" {
  (number, birds, catches, sum_of_ids) = each(
    (7, 330, [51, 62, 43, 41, 94, 73], 59117),
    (1, 331, [48, 91, 59, 91, 68, 84], 69249),
    (2, 150, [30, 19, 23, 19, 15, 27], 10064),
    (868, 120, [21, 24, 27, 16, 21, 14], 7965),
    (4, 199, [32, 49, 41, 48, 54, 44], 26764),
    (1330, 420, [69, 76, 56, 73, 82, 130], 93505),
    (96, 120, [26, 17, 24, 15, 20, 17], 7458),
    (9, 120, [15, 20, 19, 15, 23, 19], 6640),
  )
  diary = `{"plans":` + saved_week + `,"report":{"low":100,"high":420}}`
  game = json.decode<Archive>(`{"diaries":` + "[[{number},{diary}]]}").replay(number)
  expect game.town.birds.size == birds and game.report == Report { low: 100, high: 420 }
  expect game.days.map(day => day.captures.size) == catches
  expect game.days.sum(day => day.captures.sum(capture => capture.bird)) == sum_of_ids
}

test "a day without spotters is saved as it always was" {
  expect json.encode(archive_of([7], [market, Plan { ..market, watched: [:mill] }]))
    == `{"latest":7,"diaries":[[7,{"plans":[{"squares":["market"],"band":"red"},`
      + `{"squares":["market"],"band":"red","watched":["mill"]}]}]]}`
}
