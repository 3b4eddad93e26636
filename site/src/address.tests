import test_tabs { open_tab, role }
import ./playing { file, open_town, play, spring, text_of }
import ./rules/samples { week }
import ./stored

with test_tabs

test "a new town starts afresh, and Back returns to the verdict on the old one" {
  tab = play(1)
  file(tab, 230, 330)
  tab.click("Count another town")
  expect tab.is_visible(role(:heading, "Monday morning"))
  expect text_of(tab, "#career") == "1 town counted, best 656"
  spring(tab, week[0])
  expect tab.is_visible(role(:heading, "Monday evening"))
  tab.back()
  tab.click("Skip to the result")
  expect text_of(tab, "#points") == "656 points"
}

test "Back returns to the first count, after a second has been begun and reloaded" {
  tab = open_tab("/")
  spring(tab, week[0])
  first = text_of(tab, "hgroup p, #summary")
  tab.click("New town")
  spring(tab, week[1])
  tab.reload()
  tab.back()
  expect text_of(tab, "hgroup p, #summary") == first
}

type Entrance = front_door | bad_link | friends_link | new_town

test "however two counts were come to, the address of each leads back to it" {
  set_time_limit(120s)
  tab = open_town()
  var counts = Map<Text, Text>()
  for entrance in [each(Entrance.all), each(Entrance.friends_link, :new_town)] {
    match entrance {
      :front_door => tab.visit("/")
      :bad_link => tab.visit("/?town=pigeon")
      :friends_link => tab.visit("/?town={20 + counts.size}")
      :new_town => tab.click("New town")
    }

    spring(tab, week[0])
    counts[tab.address()] = text_of(tab, "hgroup p, #summary")
  }

  expect counts.size == 2
  for address, shown in counts {
    tab.visit(address)
    expect text_of(tab, "hgroup p, #summary") == shown
  }
}

test "traps that were set in one town don't follow the player to the next" {
  tab = open_town()
  tab.click("Market")
  tab.click("New town")
  expect text_of(tab, "#traps-set") == "0 of 4 set"
}

// This is as many towns as there can be, and so each has the shortest count that can be saved.
test "both buttons find the one town that hasn't been played" {
  set_time_limit(120s)
  var diaries = List<Text>()
  for played in 1..=town.last_number {
    if played != 12 {
      diaries.push("[{played}," + `{"report":{"low":1,"high":1}}]`)
    }
  }

  tab = open_town()
  stored.put_text(tab, `{"diaries":[` + diaries.join(",") + "]}")
  tab.click("Skip to the result")
  for button in ["Count another town", "New town"] {
    tab.click(button)
    expect tab.address() == "/?town=12"
    tab.back()
  }
}
