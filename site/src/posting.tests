// Posting spotters in the morning.
import test_tabs { css, wait }
import ./playing {
  color_at, laid_out, lay_out, open_town, resume_after, spring, text_of, watched_morning,
}
import ./rules/catches { Plan }
import ./rules/samples { watched_week, week }
import ./stored

with test_tabs

test "Monday offers no spotter, and on Tuesday two take the place of traps" {
  tab = open_town()
  expect not tab.is_visible("Spotter")
  expect text_of(tab, "#spotters-left") == "Spotters can go out once some bird has a band."
  spring(tab, watched_week[0])
  tab.click("On to Tuesday")
  expect text_of(tab, "#spotters-left") == "6 spotters left"

  lay_out(tab, watched_week[1])
  tab.click(each("Trap", "Spotter"))
  tab.click("Station")
  expect tab.has_text(css(".toast"), "Traps and spotters can cover only 4 squares")
  expect laid_out(tab) == ("Town Hall | Old General", "Bandstand | Market")
  expect text_of(tab, "#spotters-left, #traps-set") == "6 spotters left, 2 posted | 4 of 4 set"

  tab.click("Spring the traps")
  tab.click("On to Wednesday")
  expect text_of(tab, "#spotters-left") == "4 spotters left"
  expect stored.plans(tab, 7) == watched_week[..2]
}

test "spotters wait for the first bird that's caught" {
  tab = resume_after(9, [Plan { baited: [:cinema], band: :red }])
  expect text_of(tab, "#summary") == "The traps are empty. Not one pigeon came."
  tab.click("On to Tuesday")
  expect not tab.is_visible("Spotter")
  spring(tab, Plan { baited: [:hall], band: :red })
  expect text_of(tab, "#banded") == "5"
  tab.click("On to Wednesday")
  expect tab.is_visible("Spotter") and text_of(tab, "#spotters-left") == "6 spotters left"
}

test "a spotter can't go out without a trap" {
  tab = watched_morning(1)
  tab.click("Spotter")
  tab.click("Star Hill")
  expect tab.is_disabled("Spring the traps")
  expect text_of(tab, "#traps-set") == "1 of 4 set, but a day needs at least one trap"
  tab.click("Trap")
  spring(tab, Plan { baited: [:hall, :statue], band: :blue })
  tab.click("On to Wednesday")
  expect text_of(tab, "#spotters-left") == "5 spotters left"
}

test "a square has a trap or a spotter, and one that's picked up or reloaded away isn't spent" {
  coat = "#a5e6cf"
  tab = watched_morning(1)
  wait(2s)  // Monday's catch flies off.
  tab.click("Town Hall")
  tab.click("Spotter")
  tab.click("Town Hall")
  expect laid_out(tab) == ("", "Town Hall") and color_at(tab, 355, 432) == coat
  expect text_of(tab, "#notes-hall").starts_with("Has a spotter")
  tab.click("Trap")
  tab.click("Town Hall")
  expect laid_out(tab) == ("Town Hall", "") and color_at(tab, 355, 432) != coat

  tab.click("Spotter")
  for name in ["Market", "Station", "Market"] { tab.click(name) }
  expect laid_out(tab) == ("Town Hall", "Station")
  tab.reload()
  tab.click("On to Tuesday")
  expect laid_out(tab) == ("", "") and text_of(tab, "#spotters-left") == "6 spotters left"
}

test "a seventh spotter is refused, and the day still takes four traps" {
  tab = watched_morning(3)
  lay_out(tab, watched_week[3])
  tab.click("Town Hall")
  expect tab.has_text(css(".toast"), "only 6 spotters a week")
  expect laid_out(tab) == ("Star Hill | Town Hall", "Old General | Station")
  tab.click("Spring the traps")
  tab.reload()

  tab.click("On to Friday")
  expect text_of(tab, "#spotters-left") == "No spotters left"
  tab.click("Spotter")
  tab.click("Market")
  expect tab.has_text(css(".toast"), "only 6 spotters a week") and laid_out(tab) == ("", "")
  tab.click("Trap")
  spring(tab, week[4])
  expect stored.plans(tab, 7) == watched_week + [week[4]]
}

test "spotters can be posted with the keyboard, and the next morning begins on traps" {
  tab = watched_morning(1)
  tab.press_in("Town Hall", "space")
  tab.press_in("Quayside", "tab")
  tab.press("tab")
  expect tab.is_focused("Spotter")
  tab.press("space")
  tab.press_in("Market", "enter")
  tab.press_in("Spring the traps", "enter")
  expect stored.plans(tab, 7)[1] == Plan { baited: [:hall], band: :yellow, watched: [:market] }
  tab.press("enter")
  tab.press_in("Market", "space")
  expect laid_out(tab) == ("Market", "")
}
