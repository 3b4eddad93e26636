import ./samples { archive_of, market }

test "what a tab couldn't save is kept only where it goes on from the saved count" {
  (hall, mill) = (Plan { ..market, baited: [:hall] }, Plan { ..market, baited: [:mill] })
  report = Report { low: 300, high: 350 }
  var own = archive_of([7], [market, hall, hall])
  own.add_report(7, report)

  cases: List<(List<Plan>, Bool, Bool)> = [
    ([], false, true),
    ([market, hall], false, true),
    ([market, hall, hall], false, true),
    ([market, mill], false, false),
    ([market, hall, hall, mill], false, false),
    ([market], true, false),
  ]
  (days, is_reported, is_kept) = each(cases)
  var saved = archive_of([7], days)
  if is_reported { saved.add_report(7, Report { low: 1, high: 2 }) }
  saved.add_plan(8, 0, mill)
  expected = if is_kept { own.replay(7) } else { saved.replay(7) }
  saved.add_unsaved(own)
  expect saved.replay(7).days == expected.days and saved.replay(7).report == expected.report
  expect saved.replay(8).days.size == 1
}

test "a move stands if it follows the saved days, or if another tab has made the same one" {
  (hall, mill) = (Plan { ..market, baited: [:hall] }, Plan { ..market, baited: [:mill] })
  (wednesday, report) = (Move.day(2, hall), Move.report(Report { low: 300, high: 350 }))

  // This tab couldn't save its Tuesday, at the Town Hall.
  own = archive_of([7], [market, hall])
  cases: List<(List<Plan>, Move, Bool, List<Plan>)> = [
    ([market], wednesday, true, [market, hall, hall]),
    ([market, hall, hall], wednesday, true, [market, hall, hall]),
    ([market, hall, mill], wednesday, false, [market, hall, mill]),
    ([market, mill], wednesday, false, [market, mill]),
    ([market], report, true, [market, hall]),
    ([market, hall, mill], report, false, [market, hall, mill]),
  ]
  (before, move, stands, after) = each(cases)
  var saved = archive_of([7], before)
  expect saved.settle(7, move, own) == stands and saved.diary_of(7).plans == after
  expect (saved.diary_of(7).report is not none) == (stands and move == report)
}
