import json
import test_tabs { TabStorageArea, css, open_tab, role, wait }
import ./playing { file, open_town, play, resume, spring, text_of }
import ./rules/archive { Archive }
import ./rules/samples { week }
import ./stored

with test_tabs

test "a count survives a reload, and is where the page opens next time" {
  tab = play(2)
  tab.reload()
  expect text_of(tab, "#banded") == "100"
  tab.visit("/")
  expect text_of(tab, "#banded") == "100" and tab.is_visible(role(:heading, "Tuesday evening"))
}

test "a count that an earlier version saved is kept, whichever town is played next" {
  tab = resume(7, 2, area: :local)
  tab.visit("/")
  expect text_of(tab, "#banded") == "100"
  if each(true, false) {
    tab.click("New town")
    spring(tab, week[0])
    tab.visit("/?town=7")
  }

  file(tab, 230, 330)
  tab.reload()
  expect text_of(tab, "#banded") == "100"
  tab.click("Skip to the result")
  expect text_of(tab, "#points") == "656 points"
}

test "a new town starts afresh, and Back returns to the verdict on the old one" {
  tab = play(1)
  file(tab, 230, 330)
  tab.click("Count another town")
  expect tab.is_visible(role(:heading, "Monday morning"))
  expect text_of(tab, "#career") == "1 town counted, best 656"
  spring(tab, week[0])
  expect tab.is_visible(role(:heading, "Monday evening"))
  tab.back()
  tab.click("Skip to the result")
  expect text_of(tab, "#points") == "656 points"
}

test "Back returns to the first count, after a second has been begun and reloaded" {
  tab = open_tab("/")
  spring(tab, week[0])
  first = text_of(tab, "hgroup p, #summary")
  tab.click("New town")
  spring(tab, week[1])
  tab.reload()
  tab.back()
  expect text_of(tab, "hgroup p, #summary") == first
}

type Entrance = front_door | bad_link | friends_link | new_town

test "however two counts were come to, the address of each leads back to it" {
  set_time_limit(120s)
  tab = open_town()
  var counts = Map<Text, Text>()
  for entrance in [each(Entrance.all), each(Entrance.friends_link, :new_town)] {
    match entrance {
      :front_door => tab.visit("/")
      :bad_link => tab.visit("/?town=pigeon")
      :friends_link => tab.visit("/?town={20 + counts.size}")
      :new_town => tab.click("New town")
    }

    spring(tab, week[0])
    counts[tab.address()] = text_of(tab, "hgroup p, #summary")
  }

  expect counts.size == 2
  for address, shown in counts {
    tab.visit(address)
    expect text_of(tab, "hgroup p, #summary") == shown
  }
}

test "the best score doesn't give the result away during the parade" {
  tab = play(1)
  file(tab, 230, 330, skips_parade: false)
  expect text_of(tab, "#career") == ""
}

test "traps that were set in one town don't follow the player to the next" {
  tab = open_town()
  tab.click("Market")
  tab.click("New town")
  expect text_of(tab, "#traps-set") == "0 of 4 set"
}

test "a second tab follows the first, and drops its own plan for that day" {
  first = open_town()
  second = open_town()
  second.click("Quayside")
  spring(first, week[0])
  wait(100ms)
  expect text_of(second, "#banded") == "51"
  second.click("On to Tuesday")
  expect text_of(second, "#traps-set") == "0 of 4 set"
}

test "a tab that hasn't heard of a report can neither trap on nor file another" {
  tab = play(1)
  monday = stored.text(tab)
  file(tab, 230, 330)
  reported = stored.text(tab)

  // This puts the tab back on Monday evening, and then files the report behind its back.
  stored.put_text(tab, monday)
  tab.reload()
  stored.put_text(tab, reported, is_heard: false)
  if each(true, false) {
    tab.click("On to Tuesday")
    spring(tab, week[1])
  } else {
    file(tab, 330, 330, skips_parade: false)
  }

  tab.click("Skip to the result")
  expect text_of(tab, "#yours") == "You said 230 to 330, and you were right."
  expect stored.text(tab) == reported
}

test "the career counts each town that has a report, and gives the best score" {
  tab = open_town()
  for (counted, low, high) in [(7, 230, 330), (1, 300, 340), (2, 151, 160)] {
    tab.visit("/?town={counted}")
    spring(tab, week[0])
    file(tab, low, high)
  }

  tab.visit("/?town=3")
  spring(tab, week[0])
  expect text_of(tab, "#career") == "3 towns counted, best 849"
}

// No claim reaches what the page hands to storage, so this compares all of it.
test "after a long career, a day and a report add just themselves to the save" {
  var career = Archive()
  for counted in 1000..2000 {
    for day, plan in week[..=counted % 6] { career.add_plan(counted, day, plan) }
    if counted % 10 > 0 { career.add_report(counted, Report { low: 1, high: 500 }) }
  }

  tab = open_town()
  stored.put(tab, career)
  spring(tab, week[0])
  career.add_plan(7, 0, week[0])
  expect stored.text(tab) == json.encode(career)

  file(tab, 230, 330)
  career.add_report(7, Report { low: 230, high: 330 })
  expect stored.text(tab) == json.encode(career)
  expect text_of(tab, "#career") == "901 towns counted, best 656"
}

test "a challenge links to the town, and keeps the answer secret" {
  tab = play(1)
  file(tab, 230, 330)
  tab.click("Challenge a friend")
  copied = tab.copied() else ""
  expect copied.starts_with("I scored 656 counting the pigeons of Great Roostford. Your turn: http")
  expect copied.ends_with("/?town=7")
}

test "a bad address or a damaged save still gives a town to count" {
  tab = open_tab(each("/?town=0", "/?town=pigeon"))
  stored.put_text(tab, `{"latest":-4}`)
  tab.reload()
  spring(tab, week[0])
  expect tab.is_visible(role(:heading, "Monday evening"))
}

test "the player is told of a save that can't be read, and its text is kept" {
  // Town 7's count is sound, and town 8's report is backward.
  damaged = `{"diaries":[[7,{"plans":[{"squares":["hall"],"band":"red"}]}],`
    + `[8,{"report":{"low":9,"high":1}}]]}`
  (area, suffix) = each((TabStorageArea.unsent, ".unread"), (TabStorageArea.local, ""))
  tab = open_town()
  expect tab.count(css(".toast")) == 0
  stored.put_text(tab, damaged, area: area)
  tab.reload()
  expect text_of(tab, ".toast").contains("saved counts couldn't be read")

  spring(tab, week[0])
  tab.reload()
  expect tab.count(css(".toast")) == 0 and tab.stored(area, "{stored.key}{suffix}") == damaged
}

test "the game can be finished when nothing can be saved" {
  tab = open_town()
  tab.set_storage_full(true)
  spring(tab, week[0])
  tab.click("On to Tuesday")
  spring(tab, week[1])
  expect text_of(tab, "#banded") == "100"
  file(tab, 230, 330)
  expect text_of(tab, "#points") == "656 points"
}

// This is as many towns as there can be, and so each has the shortest count that can be saved.
test "both buttons find the one town that hasn't been played" {
  set_time_limit(120s)
  var diaries = List<Text>()
  for played in 1..=town.last_number {
    if played != 12 {
      diaries.push("[{played}," + `{"report":{"low":1,"high":1}}]`)
    }
  }

  tab = open_town()
  stored.put_text(tab, `{"diaries":[` + diaries.join(",") + "]}")
  tab.click("Skip to the result")
  for button in ["Count another town", "New town"] {
    tab.click(button)
    expect tab.address() == "/?town=12"
    tab.back()
  }
}
