// The figures here were worked out separately, from the ids of the birds in each of town 7's traps.
import test_tabs { css, role }
import ./playing { open_town, play, resume_after, text_of }
import ./rules/catches { Plan }
import ./rules/samples { watched_week }

with test_tabs

test "there are four traps, and at least one has to be set" {
  tab = open_town()
  expect tab.is_disabled("Spring the traps")
  for name in ["Market", "Station", "Quayside", "Star Hill", "Town Hall"] { tab.click(name) }
  expect tab.has_text(css(".toast"), "only 4 traps")
  expect text_of(tab, "[aria-pressed=true] .sign") == "Star Hill | Station | Market | Quayside"

  tab.click("Market")
  expect text_of(tab, "#traps-set") == "3 of 4 set" and tab.is_enabled("Spring the traps")
}

test "the evening gives the catch, in all and by square" {
  tab = play(2)
  expect text_of(tab, "#summary")
    == "You caught 62 pigeons, and 13 (21%) had been caught before. Each leaves with a new blue band."
  expect text_of(tab, "#catch-hall") == "Town Hall: 15 caught, 6 again"
  expect text_of(tab, "#catch-park") == "Bandstand: 17 caught, 0 again"
  expect tab.count(css(".tally")) == 4
}

test "the morning has no traps set, offers an unused color, and recalls each square's catches" {
  tab = play(2)
  tab.click("On to Wednesday")
  expect text_of(tab, "#traps-set") == "0 of 4 set" and tab.is_checked("Yellow band")
  expect text_of(tab, "#notes-hall .visit") == "Mon: 12 caught, 0 again | Tue: 15 caught, 6 again"
  expect tab.count(css("#notes-mill .visit")) == 0
}

test "a double click neither spends two days nor skips the evening" {
  tab = open_town()
  tab.click("Market")
  tab.double_click("Spring the traps")
  expect tab.is_visible(role(:heading, "Monday evening"))
}

test "a day can be played with the keyboard" {
  tab = open_town()
  tab.press_in("Market", "space")
  tab.press_in("Red band", "right")
  tab.press_in("Spring the traps", "enter")
  expect tab.has_text(css("#summary"), "a new yellow band")
  tab.press("enter")
  expect tab.is_visible(role(:heading, "Tuesday morning"))
}

test "the evening has a bead for each bird, in the colors that it arrived wearing" {
  tab = play(3)
  expect tab.count(css(".bead")) == 43 and tab.count(css(".bead:has(span)")) == 10
  expect tab.count(css(".bead [style*='rgb(31, 116, 232)']")) == 4
}

test "the evening gives what the spotters saw, and later mornings recall it among the catches" {
  tab = resume_after(7, watched_week[..2])
  expect text_of(tab, "#summary").starts_with("You caught 36 pigeons, and 13 (36%) had been")
  expect text_of(tab, "#watch-summary") == "Your spotters saw 59 pigeons, and 7 (12%) had a band."
  expect text_of(tab, ".tally.watched")
    == "Bandstand: 41 seen, 1 banded | Market: 18 seen, 6 banded"
  expect tab.count(css(".tally")) == 4 and tab.count(css(".bead")) == 36

  tab.click("On to Wednesday")
  playing.spring(tab, Plan { baited: [:market], band: :pink })
  expect tab.count(css("#watch-summary")) == 0
  tab.click("On to Thursday")
  notes = tab.texts(css("#notes-market .visit"))
  expect notes[..2] == ["Mon: 9 caught, 0 again", "Tue: 18 seen, 6 banded"]
  expect notes.size == 3 and notes[2].starts_with("Wed: ")
}

test "a spotter who sees no bird says so, and is spent" {
  hall = Plan { baited: [:hall], band: :red }
  tab = resume_after(96, [hall, Plan { ..hall, watched: [:mill] }])
  expect text_of(tab, "#watch-summary") == "Your spotter saw no pigeons."
  expect text_of(tab, "#catch-mill") == "Mill Lane: 0 seen, 0 banded"
  tab.click("On to Wednesday")
  expect text_of(tab, "#spotters-left") == "5 spotters left"
}
