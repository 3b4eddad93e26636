// What's written to the browser's storage, and what opens from it.
import json
import test_tabs { BrowserTab, TabStorageArea, css, open_tab, role }
import ./playing { file, open_town, play, resume, spring, text_of }
import ./rules/archive { Archive }
import ./rules/samples { week }
import ./rules/scoring { Report }
import ./stored

with test_tabs

test "a count survives a reload, and is where the page opens next time" {
  tab = play(2)
  tab.reload()
  expect text_of(tab, "#banded") == "100"
  tab.visit("/")
  expect text_of(tab, "#banded") == "100" and tab.is_visible(role(:heading, "Tuesday evening"))
}

test "a count that an earlier version saved is kept, whichever town is played next" {
  tab = resume(7, 2, area: :local)
  tab.visit("/")
  expect text_of(tab, "#banded") == "100"
  if each(true, false) {
    tab.click("New town")
    spring(tab, week[0])
    tab.visit("/?town=7")
  }

  file(tab, 230, 330)
  tab.reload()
  expect text_of(tab, "#banded") == "100"
  tab.click("Skip to the result")
  expect text_of(tab, "#points") == "656 points"
}

// No claim reaches what the page hands to storage, so this compares all of it.
test "after a long career, a day and a report add just themselves to the save" {
  var career = Archive()
  for counted in 1000..2000 {
    for day, plan in week[..=counted % 6] { career.add_plan(counted, day, plan) }
    if counted % 10 > 0 { career.add_report(counted, Report { low: 1, high: 500 }) }
  }

  tab = open_town()
  stored.put(tab, career)
  spring(tab, week[0])
  career.add_plan(7, 0, week[0])
  expect stored.text(tab) == json.encode(career)

  file(tab, 230, 330)
  career.add_report(7, Report { low: 230, high: 330 })
  expect stored.text(tab) == json.encode(career)
  expect text_of(tab, "#career") == "901 towns counted, best 656"
}

const old_monday = `{"squares":["hall","statue","market","church"],"band":"red"}`

fn open_save(plans: Str) -> BrowserTab {
  tab = open_town()
  stored.put_text(tab, `{"latest":7,"diaries":[[7,{"plans":[` + plans + "]}]]}")
  tab.reload()
  tab
}

test "a save from before there were spotters opens as it did, with all six left" {
  tab = open_save(old_monday)
  expect tab.is_visible(role(:heading, "Monday evening")) and text_of(tab, "#banded") == "51"
  tab.click("On to Tuesday")
  expect text_of(tab, "#spotters-left") == "6 spotters left" and tab.count(css(".toast")) == 0
}

test "a bad address or a damaged save still gives a town to count" {
  tab = open_tab(each("/?town=0", "/?town=pigeon"))
  stored.put_text(tab, `{"latest":-4}`)
  tab.reload()
  spring(tab, week[0])
  expect tab.is_visible(role(:heading, "Monday evening"))
}

test "the player is told of a save that can't be read, and its text is kept" {
  // Town 7's count is sound, and town 8's report is backward.
  damaged = `{"diaries":[[7,{"plans":[{"squares":["hall"],"band":"red"}]}],`
    + `[8,{"report":{"low":9,"high":1}}]]}`
  (area, suffix) = each((TabStorageArea.unsent, ".unread"), (TabStorageArea.local, ""))
  tab = open_town()
  expect tab.count(css(".toast")) == 0
  stored.put_text(tab, damaged, area: area)
  tab.reload()
  expect text_of(tab, ".toast").contains("saved counts couldn't be read")

  spring(tab, week[0])
  tab.reload()
  expect tab.count(css(".toast")) == 0 and tab.stored(area, "{stored.key}{suffix}") == damaged
}

test "a save with too many spotters, or one that went out too soon, is set aside" {
  three = `{"squares":["hall"],"band":"red","watched":["mill","park","market"]}`
  tab = open_save(each("{old_monday},{three},{three},{three}", three))
  expect text_of(tab, ".toast").contains("saved counts couldn't be read")
  expect tab.is_visible(role(:heading, "Monday morning"))
}
