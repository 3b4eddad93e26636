import json
import ./archive { Archive }
import ./samples { archive_of, market, watched_week }

const market_and_mill = Plan { ..market, watched: [:mill] }

test "a day with a seventh spotter isn't saved, but its traps alone are" {
  var saved = archive_of([7], watched_week)
  saved.add_plan(7, 4, market_and_mill)
  expect saved.replay(7).days.size == 4 and saved.replay(7).spotters_left() == 0
  saved.add_plan(7, 4, market)
  expect saved.replay(7).days.size == 5
}

// In town 9, this catches nothing on Monday.
const roxy = Plan { baited: [:cinema], band: :red }

test "a day with a spotter isn't saved until some bird has a band" {
  expect archive_of([7], [market_and_mill]).replay(7).days.is_empty()
  expect archive_of([9], [roxy, market_and_mill]).replay(9).days.size == 1
  late = archive_of([9], [roxy, Plan { baited: [:hall], band: :red }, market_and_mill])
  expect json.decode<Archive>(json.encode(late)).replay(9).days.size == 3
}

fn day_of(traps: [Str], watched: [Str]) -> Text {
  json.fill(`{"squares":?,"band":"red","watched":?}`, traps, watched)
}

fn can_be_read(number: Int, days: [Text]) -> Bool {
  diary = `{"plans":[` + days.join(",") + "]}"
  json.try_decode<Archive>(`{"diaries":` + "[[{number},{diary}]]}") is not none
}

test "a save that breaks a limit on spotters can't be read" {
  (monday, three) = (day_of(["cinema"], []), day_of(["hall"], ["mill", "park", "market"]))
  expect can_be_read(7, [monday, three, three])
  expect not can_be_read(7, [monday, three, three, day_of(["hall"], ["mill"])])
  expect not can_be_read(7, [monday, day_of(["hall", "statue"], ["mill", "park", "market"])])
  expect not can_be_read(7, [monday, day_of(["hall"], ["hall"])])
  expect not can_be_read(7, [monday, day_of(["hall"], ["mill", "mill"])])
  expect not can_be_read(7, [monday, day_of([], ["mill"])])

  // In these, no bird has a band yet.
  expect not can_be_read(7, [three]) and not can_be_read(9, [monday, three])
}
