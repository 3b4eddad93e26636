import json
import random
import test_tabs { BrowserTab, becomes_true, css, open_tab, role, wait }
import ./playing { file, listed, open_list, open_town, play, resume, spring, text_of }
import ./rules/archive { Archive }
import ./rules/samples { archive_of, week }
import ./rules/scoring { Report }
import ./rules/town { TownNumber }
import ./stored
import ./words { weekdays }

with test_tabs

fn choose(tab: BrowserTab, number: Int) { tab.click(css("#count-{number}")) }

test "a half-played count can be found again, and Back returns to the town that was left" {
  tab = play(3)
  tab.click("New town")
  spring(tab, week[0])
  other = (tab.address(), text_of(tab, "hgroup p, #summary"))
  tab.visit("/")
  expect text_of(tab, "#your-counts") == "Your counts (2 unfinished)"

  open_list(tab)
  expect listed(tab).first() == "Great Roostford Town 7 3 of 6 days"
  choose(tab, 7)
  expect tab.address() == "/?town=7" and tab.count(role(:dialog)) == 0
  expect text_of(tab, "#orders h2, #banded, #estimate")
    == "Wednesday evening | 133 | 324 or 216 to 487"

  tab.back()
  expect (tab.address(), text_of(tab, "hgroup p, #summary")) == other
  expect tab.is_visible(role(:heading, "Monday evening"))
}

test "a town that has only been looked at has no row" {
  tab = open_town()
  tab.click("Market")
  expect text_of(tab, "hgroup p").starts_with("Town 7: Great Roostford")
  expect tab.count(css("#your-counts")) == 0

  tab.visit("/?town=12")
  spring(tab, week[0])
  open_list(tab)
  expect listed(tab) == ["Old Crumbford Town 12 1 of 6 days"]
}

test "the rows are in order, and a parade's row keeps its secret until the verdict" {
  set_time_limit(120s)
  tab = resume(1330, 2)
  file(tab, 100, 150)
  for number in [4242, 12, 7] {
    tab.visit("/?town={number}")
    spring(tab, week[0])
    if number == 4242 { file(tab, 340, 370) }
  }

  open = "Old Crumbford Town 12 1 of 6 days"
  hit = "Great Roostford Town 4242 340 to 370 355 birds, 885 points"
  miss = "Great Crustbury Town 1330 100 to 150 420 birds, 0 points"
  expect text_of(tab, "#your-counts") == "Your counts (2 unfinished)"
  open_list(tab)
  expect listed(tab) == ["Great Roostford Town 7 1 of 6 days", open, hit, miss]
  tab.click("Close")

  tab.click("On to Tuesday")
  spring(tab, week[1])
  file(tab, 300, 350, skips_parade: false)
  expect text_of(tab, "#your-counts") == "Your counts (1 unfinished)"
  open_list(tab)
  wait(5s)
  expect listed(tab) == [open, "Great Roostford Town 7 300 to 350 Being counted", hit, miss]
  wait(2s)
  expect tab.count(role(:dialog)) == 1
  expect listed(tab) == [open, hit, "Great Roostford Town 7 300 to 350 330 birds, 814 points", miss]
}

test "an open list keeps up with another tab, and the page stays in its town" {
  watcher = play(1)
  player = open_town()
  open_list(watcher)
  expect listed(watcher) == ["Great Roostford Town 7 1 of 6 days"]

  player.click("On to Tuesday")
  spring(player, week[1])
  player.visit("/?town=12")
  spring(player, week[0])
  wait(100ms)
  expect watcher.count(role(:dialog)) == 1
  expect listed(watcher)
    == ["Great Roostford Town 7 2 of 6 days", "Old Crumbford Town 12 1 of 6 days"]
  expect text_of(watcher, "#your-counts") == "Your counts (2 unfinished)"
  expect watcher.address() == "/?town=7"
}

test "choosing the town on show keeps its traps, and adds no step for Back" {
  tab = resume(12, 1)
  tab.visit("/?town=7")
  spring(tab, week[0])
  tab.click("On to Tuesday")
  tab.click("Market")
  open_list(tab)
  choose(tab, 7)
  expect tab.count(role(:dialog)) == 0 and text_of(tab, "#traps-set") == "1 of 4 set"
  tab.back()
  expect tab.address() == "/?town=12"
}

test "a reported town's parade is shown, even if it's chosen from another's verdict" {
  tab = resume(4242, 1)
  file(tab, 340, 370)
  tab.visit("/?town=7")
  spring(tab, week[0])
  file(tab, 300, 350)
  open_list(tab)
  choose(tab, 4242)
  expect text_of(tab, "#orders h2") == "Sunday parade"
}

test "a count is listed if an earlier version saved it, or if it couldn't be saved" {
  tab = resume(12, 2, area: :local)
  tab.visit("/?town=7")
  tab.set_storage_full(true)
  spring(tab, week[0])
  for (number, heading) in [(12, "Tuesday evening"), (7, "Monday evening")] {
    open_list(tab)
    choose(tab, number)
    expect text_of(tab, "#orders h2") == heading
  }
}

test "the list can be opened, left and chosen from with the keyboard" {
  tab = resume(12, 2)
  tab.visit("/?town=7")
  spring(tab, week[0])
  tab.press_in("How to play", "shift+tab")
  tab.press("enter")
  tab.press("escape")
  expect tab.count(role(:dialog)) == 0 and tab.is_focused(css("#your-counts"))

  tab.press("enter")
  tab.press("tab")
  expect tab.is_focused(css(".towns"))
  tab.press("tab")
  expect tab.is_focused(css("#count-12"))
  tab.press(each("enter", "space"))
  expect tab.address() == "/?town=12" and text_of(tab, "#orders h2") == "Tuesday evening"
}

test "with 1,000 towns, a phone draws just a screenful, and the keys reach the rest" {
  set_time_limit(120s)
  saved = archive_of(List.filled_by(1000, i => i + 1), week[..1])
  tab = open_town()
  tab.resize(320, 640)
  stored.put(tab, saved)
  expect text_of(tab, "#your-counts") == "Your counts (1,000 unfinished)"
  open_list(tab)
  expect listed(tab).size < 50
  tab.press("tab")
  for number in 1..=60 {
    tab.press("tab")
    expect tab.is_focused(css("#count-{number}"))
  }

  tab.press("end")
  expect becomes_true(5s, () => tab.count(css("#count-1000")) == 1)

  // A finger anywhere on a row chooses it.
  tab.finger_down(css("tr:has(#count-1000)"), 230, 20)
  tab.finger_up()
  expect tab.address() == "/?town=1000"
}

// Two of these share a name, and two have as many birds, and so can tie on points.
table Place | number: TownNumber | title: Str          | birds: Int {
  seventh   | 7                  | "Great Roostford"   | 330
  namesake  | 4242               | "Great Roostford"   | 355
  ninth     | 9                  | "Nether Perchfield" | 120
  as_small  | 96                 | "Old Ledgewick"     | 120
}

type Move = play_day | report_wide | report_high

// A count, as README.md describes it. This shares nothing with the code.
data Model { place: Place, days: Int = 0, range: (Int, Int)? = none }

fn Model.points(self) -> Int {
  (low, high) = @range else return 0
  p = 500 - (high - low)
  if low <= @place.birds <= high { p + p * p * p / 250_000 } else { 0 }
}

fn Model.place_in_list(self) -> (Int, Int, Int) {
  if @range is none { (0, -@days, @place.number) } else { (1, -@points(), @place.number) }
}

fn Model.row(self) -> Text {
  start = "{@place.title} Town {@place.number}"
  (low, high) = @range else return "{start} {@days} of 6 days"
  "{start} {low} to {high} {@place.birds} birds, {@points()} points"
}

fn Model.card(self) -> Text {
  if @range is none { "{weekdays[@days - 1]} evening" } else { "There are {@place.birds} pigeons." }
}

// Gives the save that these moves make, and the counts in the order that they should be listed.
fn career(moves: [(Place, Move)]) -> (Archive, List<Model>) {
  var saved = Archive(), counts = Map<Place, Model>()
  for (place, move) in moves {
    edit count = counts.get_or_insert(place, Model { place })
    if count.range is not none { continue }
    if move == :play_day {
      if count.days == 6 { continue }
      saved.add_plan(place.number, count.days, week[count.days])
      count.days += 1
    } else {
      report = Report { low: if move == :report_wide { 100 } else { 340 }, high: 370 }
      saved.add_report(place.number, report)
      count.range = (report.low, report.high)
    }
  }

  (saved, counts.values().sorted_by(count => count.place_in_list()))
}

test "the rows are the model's, in its order" (moves: List<(Place, Move)>) {
  (saved, counts) = career(moves)
  rows = listing.counts(saved, none).map(count_row)
  expect rows.map(row => copy "{row.name} Town {row.number} {row.progress} {row.outcome}".trim())
    == counts.map(count => count.row())
}

// Most moves are days, so that some counts stay open.
fn drawn_moves(seed: Int) -> List<(Place, Move)> {
  var rng = random.new(seed), moves = List<(Place, Move)>()
  for _ in 0..3 * seed {
    move = if rng.chance(0.75) { Move.play_day } else { Move.all[1 + rng.below(2)] }
    moves.push((Place.all[rng.below(Place.all.size)], move))
  }

  moves
}

// A save that comes back after a crash, or from another tab, arrives once the page has opened.
test "every saved count has one row, which leads back to it, whenever the save arrives" {
  set_time_limit(120s)
  (saved, counts) = career(drawn_moves(each(0..8)))
  arrives_late = each(true, false)
  tab = open_tab("/")
  tab.set_reduced_motion(true)
  opened_on = tab.address()
  stored.put(tab, saved)
  if not arrives_late { tab.reload() }
  expect tab.address() == opened_on

  unfinished = counts.count(count => count.range is none)
  note = if unfinished > 0 { " ({unfinished} unfinished)" } else { "" }
  expect text_of(tab, "#your-counts") == if counts.is_empty() { "" } else { "Your counts{note}" }
  for count in counts {
    open_list(tab)
    expect listed(tab) == counts.map(other => other.row())
    choose(tab, count.place.number)
    expect tab.address() == "/?town={count.place.number}"
    expect text_of(tab, "#orders h2") == count.card()
  }

  expect stored.text(tab) == json.encode(saved)
}

// The page's words, and whether the birds have settled enough to be looked at.
fn on_show(tab: BrowserTab) -> (Text, Int) { (tab.screen(), tab.count(css(".lookout"))) }

test "from any scene, a row opens its town just as the address does" {
  set_time_limit(120s)
  (left, chosen) = (each(Move.play_day, :report_wide), each(Move.play_day, :report_wide))
  (saved, _) = career([(:seventh, left), (:namesake, chosen)])
  tab = open_town()
  stored.put(tab, saved)
  wait(7s)
  open_list(tab)
  choose(tab, 4242)
  by_row = on_show(tab)
  tab.reload()
  expect by_row == on_show(tab)
}
