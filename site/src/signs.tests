import test_tabs { BrowserTab }
import ./playing { open_town, play, spring, text_of }
import ./rules/catches { Plan }
import ./rules/samples { week }

with test_tabs

fn prompt_in(tab: BrowserTab) -> Text { text_of(tab, ".stage > .prompt") }

test "the prompt counts down the traps, and asks for one among four spotters" {
  tab = open_town()
  expect prompt_in(tab) == "Pick a square to bait: 4 traps left"
  for square in week[0].baited[..3] { tab.click(square.title) }
  expect prompt_in(tab) == "Pick a square to bait: 1 trap left"
  tab.click(week[0].baited[3].title)
  expect prompt_in(tab) == "All set. Now spring the traps."

  tab.click("Spring the traps")
  tab.click("On to Tuesday")
  tab.click("Spotter")
  expect prompt_in(tab) == "Pick a square to watch"
  for square in week[0].baited { tab.click(square.title) }
  expect prompt_in(tab) == "Swap a spotter for a trap." and tab.is_disabled("Spring the traps")
}

test "the prompt says when the week's last spotter has been posted" {
  tab = play(1)
  tab.click("On to Tuesday")
  spring(tab, Plan { baited: [:hall, :statue], band: :blue, watched: [:observatory] })
  expect text_of(tab, "#watch-summary") == "Your spotter saw 20 pigeons, and none had a band."
  tab.click("On to Wednesday")
  spring(tab, Plan { baited: [:hall], band: :green, watched: [:mill, :park, :market] })
  tab.click("On to Thursday")
  spring(tab, Plan { baited: [:hall], band: :pink, watched: [:station] })

  tab.click("On to Friday")
  expect text_of(tab, "#spotters-left") == "1 spotter left"
  tab.click("Spotter")
  tab.click("Market")
  expect text_of(tab, "#spotters-left") == "1 spotter left, 1 posted"
  expect prompt_in(tab) == "No more spotters this week"
}

// What a screen reader finds on each square, after its name.
fn descriptions(tab: BrowserTab) -> List<Text> {
  Square.all.filter_map(square => {
    notes = text_of(tab, "#{try tab.attribute(square.title, "aria-describedby")}")
    if notes.is_empty() { none } else { "{square.title}: {notes}" }
  })
}

test "a screen reader is told which squares were busy, and which has a trap" {
  tab = open_town()
  expect descriptions(tab)
    == ["Mill Lane: Busy yesterday", "Church Yard: Busy yesterday", "Bandstand: Busy yesterday"]
  tab.click("Mill Lane")
  expect descriptions(tab)[0] == "Mill Lane: Has a trap Busy yesterday"
}
