// What happens when a save fails, and afterward.
import json
import test_tabs { BrowserTab, css, open_tab, wait }
import ./playing { file, open_town, spring, text_of }
import ./rules/archive { Archive }
import ./rules/catches { Plan }
import ./rules/squares { Square }
import ./rules/town { TownNumber }

with test_tabs

const notice = "Your changes couldn't be saved on this device."

fn is_told(tab: BrowserTab) -> Bool { tab.screen().contains(notice) }

// Plays the next day with one trap.
fn trap(tab: BrowserTab, square: Square) {
  if text_of(tab, "#orders h2").ends_with("evening") { tab.click(css("#orders .primary")) }
  spring(tab, Plan { squares: [square], band: :red })
}

fn in_storage(tab: BrowserTab) -> Archive {
  json.decode<Archive>(tab.stored(:unsent, "pigeon-count") else "\{}")
}

fn saved_traps(tab: BrowserTab, number: TownNumber) -> List<Square> {
  in_storage(tab).replay(number).days.flat_map(day => day.plan.squares)
}

// The rows of "Your counts", from the town's number on.
fn listed(tab: BrowserTab) -> List<Text> {
  wait(100ms)
  tab.click(css("#your-counts"))
  rows = tab.texts(css("dialog tbody tr")).map(row => copy (row.cut_text("Town ").1 else ""))
  tab.click("Close")
  rows
}

// Monday is saved in town 7, and Tuesday isn't. Storage is left full.
fn fail_on_tuesday() -> BrowserTab {
  tab = open_town()
  trap(tab, :market)
  tab.set_storage_full(true)
  trap(tab, :hall)
  expect is_told(tab)
  tab.click("Dismiss")
  expect not is_told(tab)
  tab
}

test "after a failed save, the next keeps all that this tab has played and another has saved" {
  set_time_limit(120s)
  first = fail_on_tuesday()
  first.set_storage_full(false)
  second = open_tab("/?town=8")
  trap(second, :market)
  expect listed(first) == ["7 2 of 6 days", "8 1 of 6 days"]

  trap(first, :station)
  file(first, 300, 350)
  first.click("Count another town")
  trap(first, :market)
  new_town = first.address().strip_prefix("/?town=") else ""
  rows: List<Text> = [
    "8 1 of 6 days",
    "{new_town} 1 of 6 days",
    "7 300 to 350 330 birds, 814 points",
  ]
  for tab in [first, second] {
    expect listed(tab) == rows and not is_told(tab)
    tab.reload()
    expect listed(tab) == rows
  }

  expect saved_traps(first, 7) == [:market, :hall, :station]
}

test "if two tabs went on in one town, both show the count that was saved" {
  set_time_limit(120s)
  first = fail_on_tuesday()
  first.set_storage_full(false)
  second = open_town()
  expect text_of(second, "#orders h2") == "Monday evening"
  trap(second, :station)
  file(second, 300, 350)
  expect text_of(first, "#orders h2") == "Sunday parade"
  first.click("Skip to the result")
  expect text_of(first, ".desk") == text_of(second, ".desk")
    and text_of(first, "#points") == "814 points"

  first.click("Count another town")
  trap(first, :market)
  expect in_storage(first).counts(none).size == 2 and saved_traps(first, 7) == [:market, :station]
}

test "each day and report that can't be saved is told of, though the last notice was dismissed" {
  tab = fail_on_tuesday()
  trap(tab, :station)
  expect is_told(tab)
  tab.click("Dismiss")
  file(tab, 300, 350)
  expect is_told(tab)
}
