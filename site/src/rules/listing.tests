import ./samples { archive_of, market }

test "counts are listed by days, then the one in its parade, then by points" {
  (hit, miss) = (Report { low: 300, high: 350 }, Report { low: 1, high: 2 })
  var saved = archive_of([1330, 12, 9, 7, 5, 1], [market])
  saved.add_plan(12, 1, market)
  saved.add_report(1330, miss)
  saved.add_report(7, hit)
  saved.add_report(1, miss)
  expect counts(saved, none).map(row => row.number) == [12, 5, 9, 7, 1, 1330]
  expect counts(saved, 1330).map(row => (row.number, row.standing)) == [
    (12, :unfinished(2)),
    (5, :unfinished(1)),
    (9, :unfinished(1)),
    (1330, :in_parade(miss)),
    (7, :judged(hit, 330, 814)),
    (1, :judged(miss, 331, 0)),
  ]
}

test "a town whose only plan was refused has no row" {
  var saved = Archive()
  saved.add_plan(7, 3, market)
  expect counts(saved, none).is_empty() and not saved.has_count(7)
}
