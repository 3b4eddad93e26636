import ./samples { market }
import ./scoring { Report }

test "a new town skips those with a count and the one on show, and goes round at the end" {
  var saved = Archive()
  saved.add_plan(99_998, 0, market)
  saved.add_report(1, Report { low: 1, high: 500 })
  expect pick(saved, on_show: 99_999, start: 99_998) == 2
  expect pick(saved, on_show: 2, start: 99_998) == 99_999
}

test "the last town without a count is always picked, and after that any is" {
  var saved = Archive()
  for number in 1..=town.last_number {
    if number != 12 { saved.add_plan(number, 0, market) }
  }

  for start in [1, 12, 13, 99_999] {
    expect pick(saved, on_show: 7, start: start) == 12
      and pick(saved, on_show: 12, start: start) == 12
  }

  saved.add_plan(12, 0, market)
  expect pick(saved, on_show: 7, start: 500) == 500
}
