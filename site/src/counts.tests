import json
import random
import test_tabs { BrowserTab, css, open_tab, role }
import ./playing { play, spring, text_of, week }
import ./rules/archive { Archive }
import ./rules/scoring { Report }
import ./rules/town { TownNumber }
import ./words { weekdays }

with test_tabs

fn open_list(tab: BrowserTab) { tab.click(css("#your-counts")) }

fn rows(tab: BrowserTab) -> List<Text> { tab.texts(css("dialog tbody tr")) }

fn choose(tab: BrowserTab, number: Int) { tab.click(css("#count-{number}")) }

test "a half-played count can be found again, and Back returns to the town that was left" {
  tab = play(3)
  tab.click("New town")
  spring(tab, week[0])
  other = (tab.address(), text_of(tab, "hgroup p, #summary"))
  tab.visit("/")
  expect text_of(tab, "#your-counts") == "Your counts (2 unfinished)"

  open_list(tab)
  expect rows(tab).first() == "Great Roostford Town 7 3 of 6 days"
  choose(tab, 7)
  expect tab.address() == "/?town=7" and tab.count(role(:dialog)) == 0
  expect text_of(tab, "#orders h2, #banded, #estimate")
    == "Wednesday evening | 133 | 324 or 216 to 487"

  tab.back()
  expect (tab.address(), text_of(tab, "hgroup p, #summary")) == other
  expect tab.is_visible(role(:heading, "Monday evening"))
}

// Two of these share a name, and two have as many birds, and so can tie on points.
table Place | number: TownNumber | title: Str          | birds: Int {
  seventh   | 7                  | "Great Roostford"   | 330
  namesake  | 4242               | "Great Roostford"   | 355
  ninth     | 9                  | "Nether Perchfield" | 120
  as_small  | 96                 | "Old Ledgewick"     | 120
}

type Move = play_day | report_wide | report_high

// A count, as the ticket describes it. This shares nothing with the code.
data Model { place: Place, days: Int = 0, range: (Int, Int)? = none }

fn Model.points(self) -> Int {
  (low, high) = @range else return 0
  p = 500 - (high - low)
  if low <= @place.birds <= high { p + p * p * p / 250_000 } else { 0 }
}

fn Model.place_in_list(self) -> (Int, Int, Int) {
  if @range is none { (0, -@days, @place.number) } else { (1, -@points(), @place.number) }
}

fn Model.row(self) -> Text {
  start = "{@place.title} Town {@place.number}"
  (low, high) = @range else return "{start} {@days} of 6 days"
  "{start} {low} to {high} {@place.birds} birds, {@points()} points"
}

fn Model.card(self) -> Text {
  if @range is none { "{weekdays[@days - 1]} evening" } else { "There are {@place.birds} pigeons." }
}

// Gives the save that these moves make, and the counts in the order that they should be listed.
fn career(moves: [(Place, Move)]) -> (Archive, List<Model>) {
  var saved = Archive(), counts = Map<Place, Model>()
  for (place, move) in moves {
    edit count = counts.get_or_insert(place, Model { place })
    if count.range is not none { continue }
    if move == :play_day {
      if count.days == 6 { continue }
      saved.add_plan(place.number, count.days, week[count.days])
      count.days += 1
    } else {
      report = Report { low: if move == :report_wide { 100 } else { 340 }, high: 370 }
      saved.add_report(place.number, report)
      count.range = (report.low, report.high)
    }
  }

  (saved, counts.values().sorted_by(count => count.place_in_list()))
}

test "the rows are the model's, in its order" (moves: List<(Place, Move)>) {
  (saved, counts) = career(moves)
  listed = saved.counts(none).map(count_row)
  expect listed.map(row => copy "{row.name} Town {row.number} {row.progress} {row.outcome}".trim())
    == counts.map(count => count.row())
}

// Most moves are days, so that some counts stay open.
fn drawn_moves(seed: Int) -> List<(Place, Move)> {
  var rng = random.new(seed), moves = List<(Place, Move)>()
  for _ in 0..3 * seed {
    move = if rng.chance(0.75) { Move.play_day } else { Move.all[1 + rng.below(2)] }
    moves.push((Place.all[rng.below(Place.all.size)], move))
  }

  moves
}

// A save that comes back after a crash, or from another tab, arrives once the page has opened.
test "every saved count has one row, which leads back to it, whenever the save arrives" {
  set_time_limit(120s)
  (saved, counts) = career(drawn_moves(each(0..8)))
  arrives_late = each(true, false)
  tab = open_tab("/")
  tab.set_reduced_motion(true)
  opened_on = tab.address()
  tab.store(:unsent, "pigeon-count", json.encode(saved))
  if not arrives_late { tab.reload() }
  expect tab.address() == opened_on

  unfinished = counts.count(count => count.range is none)
  note = if unfinished > 0 { " ({unfinished} unfinished)" } else { "" }
  expect text_of(tab, "#your-counts") == if counts.is_empty() { "" } else { "Your counts{note}" }
  for count in counts {
    open_list(tab)
    expect rows(tab) == counts.map(listed => listed.row())
    choose(tab, count.place.number)
    expect tab.address() == "/?town={count.place.number}"
    expect text_of(tab, "#orders h2") == count.card()
  }

  expect tab.stored(:unsent, "pigeon-count") == json.encode(saved)
}
