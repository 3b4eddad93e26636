// Posting spotters in the morning.
import test_tabs { BrowserTab, css, role, wait }
import ./playing { color_at, lay_out, open_town, resume_after, spring, text_of }
import ./rules/catches { Plan }
import ./rules/samples { archive_of, watched_week, week }
import ./stored
import ./words { weekdays }

with test_tabs

// Opens town 7 on the morning after these many days of the watched week.
fn morning_after(days: Int) -> BrowserTab {
  tab = resume_after(7, watched_week[..days])
  tab.click("On to {weekdays[days]}")
  tab
}

// The squares that have traps, and then those that have spotters.
fn layout(tab: BrowserTab) -> (Text, Text) {
  (text_of(tab, "[aria-pressed=true] .sign:not(.watched)"), text_of(tab, ".sign.watched"))
}

test "Monday offers no spotter, and on Tuesday two take the place of traps" {
  tab = open_town()
  expect not tab.is_visible("Spotter")
  expect text_of(tab, "#spotters-left") == "Spotters can go out once some bird has a band."
  spring(tab, watched_week[0])
  tab.click("On to Tuesday")
  expect text_of(tab, "#spotters-left") == "6 spotters left"

  lay_out(tab, watched_week[1])
  tab.click(each("Trap", "Spotter"))
  tab.click("Station")
  expect tab.has_text(css(".toast"), "Traps and spotters can cover only 4 squares")
  expect layout(tab) == ("Town Hall | Old General", "Bandstand | Market")
  expect text_of(tab, "#spotters-left, #traps-set") == "6 spotters left, 2 posted | 4 of 4 set"

  tab.click("Spring the traps")
  tab.click("On to Wednesday")
  expect text_of(tab, "#spotters-left") == "4 spotters left"
  expect stored.plans(tab, 7) == watched_week[..2]
}

test "spotters wait for the first bird that's caught" {
  tab = resume_after(9, [Plan { squares: [:cinema], band: :red }])
  expect text_of(tab, "#summary") == "The traps are empty. Not one pigeon came."
  tab.click("On to Tuesday")
  expect not tab.is_visible("Spotter")
  spring(tab, Plan { squares: [:hall], band: :red })
  expect text_of(tab, "#banded") == "5"
  tab.click("On to Wednesday")
  expect tab.is_visible("Spotter") and text_of(tab, "#spotters-left") == "6 spotters left"
}

test "a spotter can't go out without a trap" {
  tab = morning_after(1)
  tab.click("Spotter")
  tab.click("Star Hill")
  expect tab.is_disabled("Spring the traps")
  expect text_of(tab, "#traps-set") == "1 of 4 set, but a day needs at least one trap"
  tab.click("Trap")
  spring(tab, Plan { squares: [:hall, :statue], band: :blue })
  tab.click("On to Wednesday")
  expect text_of(tab, "#spotters-left") == "5 spotters left"
}

test "a square has a trap or a spotter, and one that's picked up or reloaded away isn't spent" {
  coat = "#a5e6cf"
  tab = morning_after(1)
  wait(2s)  // Monday's catch flies off.
  tab.click("Town Hall")
  tab.click("Spotter")
  tab.click("Town Hall")
  expect layout(tab) == ("", "Town Hall") and color_at(tab, 355, 432) == coat
  expect text_of(tab, "#notes-hall").starts_with("Has a spotter")
  tab.click("Trap")
  tab.click("Town Hall")
  expect layout(tab) == ("Town Hall", "") and color_at(tab, 355, 432) != coat

  tab.click("Spotter")
  for name in ["Market", "Station", "Market"] { tab.click(name) }
  expect layout(tab) == ("Town Hall", "Station")
  tab.reload()
  tab.click("On to Tuesday")
  expect layout(tab) == ("", "") and text_of(tab, "#spotters-left") == "6 spotters left"
}

test "a seventh spotter is refused, and the day still takes four traps" {
  tab = morning_after(3)
  lay_out(tab, watched_week[3])
  tab.click("Town Hall")
  expect tab.has_text(css(".toast"), "only 6 spotters a week")
  expect layout(tab) == ("Star Hill | Town Hall", "Old General | Station")
  tab.click("Spring the traps")
  tab.reload()

  tab.click("On to Friday")
  expect text_of(tab, "#spotters-left") == "No spotters left"
  tab.click("Spotter")
  tab.click("Market")
  expect tab.has_text(css(".toast"), "only 6 spotters a week") and layout(tab) == ("", "")
  tab.click("Trap")
  spring(tab, week[4])
  expect stored.plans(tab, 7) == watched_week + [week[4]]
}

test "spotters can be posted with the keyboard, and the next morning begins on traps" {
  tab = morning_after(1)
  tab.press_in("Town Hall", "space")
  tab.press_in("Quayside", "tab")
  tab.press("tab")
  expect tab.is_focused("Spotter")
  tab.press("space")
  tab.press_in("Market", "enter")
  tab.press_in("Spring the traps", "enter")
  expect stored.plans(tab, 7)[1] == Plan { squares: [:hall], band: :yellow, watched: [:market] }
  tab.press("enter")
  tab.press_in("Market", "space")
  expect layout(tab) == ("Market", "")
}

test "two tabs that both post the last two spotters spend them once" {
  (first, second) = (morning_after(3), open_town())
  second.click("On to Thursday")
  for tab in [first, second] { lay_out(tab, watched_week[3]) }
  first.click("Spring the traps")
  wait(100ms)
  expect second.is_visible(role(:heading, "Thursday evening"))
  expect not second.is_visible("Spring the traps") and stored.plans(second, 7) == watched_week
}

test "a tab that hasn't heard that the spotters were spent can't send any more" {
  tab = morning_after(3)
  lay_out(tab, watched_week[3])

  // The other tab has played Thursday too, or else spent all six by Wednesday.
  three = Plan { squares: [:hall], band: :blue, watched: [:mill, :park, :market] }
  plans = each(watched_week, [watched_week[0], three, three])
  stored.put(tab, archive_of([7], plans), is_heard: false)
  tab.click("Spring the traps")
  expect stored.plans(tab, 7) == plans
  tab.click("On to {weekdays[plans.size]}")
  expect text_of(tab, "#spotters-left") == "No spotters left" and layout(tab) == ("", "")
}

const old_monday = `{"squares":["hall","statue","market","church"],"band":"red"}`

fn open_save(plans: Str) -> BrowserTab {
  tab = open_town()
  stored.put_text(tab, `{"latest":7,"diaries":[[7,{"plans":[` + plans + "]}]]}")
  tab.reload()
  tab
}

test "a save from before there were spotters opens as it did, with all six left" {
  tab = open_save(old_monday)
  expect tab.is_visible(role(:heading, "Monday evening")) and text_of(tab, "#banded") == "51"
  tab.click("On to Tuesday")
  expect text_of(tab, "#spotters-left") == "6 spotters left" and tab.count(css(".toast")) == 0
}

test "a save with too many spotters, or one that went out too soon, is set aside" {
  three = `{"squares":["hall"],"band":"red","watched":["mill","park","market"]}`
  tab = open_save(each("{old_monday},{three},{three},{three}", three))
  expect text_of(tab, ".toast").contains("saved counts couldn't be read")
  expect tab.is_visible(role(:heading, "Monday morning"))
}
