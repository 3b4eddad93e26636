// Whose count stands when two tabs play, and what happens when a save fails.
import random
import test_tabs { BrowserTab, becomes_true, css, open_blank_tab, open_tab, role, wait }
import ./playing {
  color_at, file, laid_out, lay_out, listed, open_list, open_town, play, spring, text_of,
  watched_morning,
}
import ./rules/catches { Plan }
import ./rules/listing
import ./rules/samples { archive_of, watched_week, week }
import ./rules/squares { Square }
import ./rules/town { TownNumber }
import ./stored
import ./words { weekdays }

with test_tabs

test "a second tab follows the first, and drops its own plan for that day" {
  first = open_town()
  second = open_town()
  second.click("Quayside")
  spring(first, week[0])
  wait(100ms)
  expect text_of(second, "#banded") == "51"
  second.click("On to Tuesday")
  expect text_of(second, "#traps-set") == "0 of 4 set"
}

test "a tab that hasn't heard of a report can neither trap on nor file another" {
  tab = play(1)
  monday = stored.text(tab)
  file(tab, 230, 330)
  reported = stored.text(tab)

  // This puts the tab back on Monday evening, and then files the report behind its back.
  stored.put_text(tab, monday)
  tab.reload()
  stored.put_text(tab, reported, is_heard: false)
  if each(true, false) {
    tab.click("On to Tuesday")
    spring(tab, week[1])
  } else {
    file(tab, 330, 330, skips_parade: false)
  }

  tab.click("Skip to the result")
  expect text_of(tab, "#yours") == "You said 230 to 330, and you were right."
  expect stored.text(tab) == reported
}

test "two tabs that both post the last two spotters spend them once" {
  (first, second) = (watched_morning(3), open_town())
  second.click("On to Thursday")
  for tab in [first, second] { lay_out(tab, watched_week[3]) }
  first.click("Spring the traps")
  wait(100ms)
  expect second.is_visible(role(:heading, "Thursday evening"))
  expect not second.is_visible("Spring the traps") and stored.plans(second, 7) == watched_week
}

test "a tab that hasn't heard that the spotters were spent can't send any more" {
  tab = watched_morning(3)
  lay_out(tab, watched_week[3])

  // The other tab has played Thursday too, or else spent all six by Wednesday.
  three = Plan { baited: [:hall], band: :blue, watched: [:mill, :park, :market] }
  plans = each(watched_week, [watched_week[0], three, three])
  stored.put(tab, archive_of([7], plans), is_heard: false)
  tab.click("Spring the traps")
  expect stored.plans(tab, 7) == plans
  tab.click("On to {weekdays[plans.size]}")
  expect text_of(tab, "#spotters-left") == "No spotters left" and laid_out(tab) == ("", "")
}

test "the game can be finished when nothing can be saved" {
  tab = open_town()
  tab.set_storage_full(true)
  spring(tab, week[0])
  tab.click("On to Tuesday")
  spring(tab, week[1])
  expect text_of(tab, "#banded") == "100"
  file(tab, 230, 330)
  expect text_of(tab, "#points") == "656 points"
}

// With less motion, nothing is painted between steps.
fn open_still_town() -> BrowserTab {
  tab = open_blank_tab()
  tab.set_reduced_motion(true)
  tab.visit("/?town=7")
  tab
}

const notice = "Your changes couldn't be saved on this device."

fn is_told(tab: BrowserTab) -> Bool { tab.screen().contains(notice) }

fn one_trap(square: Square) -> Plan { Plan { baited: [square], band: :red } }

fn one_trap_days(squares: [Square]) -> List<Plan> { squares.map(one_trap) }

fn play_next(tab: BrowserTab, plan: Plan) {
  if text_of(tab, "#orders h2").ends_with("evening") { tab.click(css("#orders .primary")) }
  spring(tab, plan)
}

fn trap(tab: BrowserTab, square: Square) { play_next(tab, one_trap(square)) }

// Monday is saved in town 7, and Tuesday isn't. Storage is left full.
fn fail_on_tuesday() -> BrowserTab {
  tab = open_still_town()
  trap(tab, :market)
  tab.set_storage_full(true)
  trap(tab, :hall)
  expect is_told(tab)
  tab.click("Dismiss")
  expect not is_told(tab)
  tab
}

test "after a failed save, the next keeps all that this tab has played and another has saved" {
  set_time_limit(120s)
  first = fail_on_tuesday()
  first.set_storage_full(false)
  second = open_tab("/?town=8")
  trap(second, :market)
  wait(100ms)
  in_town_8 = "Little Ledgeminster Town 8 1 of 6 days"
  expect listed(first) == ["Great Roostford Town 7 2 of 6 days", in_town_8]

  trap(first, :station)
  file(first, 300, 350, skips_parade: false)
  first.click("Count another town")
  trap(first, :market)
  wait(100ms)
  new_town = stored.counts(first).latest else panic("no town was played")
  expect first.address() == "/?town={new_town}"
  rows: List<Text> = [
    in_town_8,
    "{words.town_name(new_town)} Town {new_town} 1 of 6 days",
    "Great Roostford Town 7 300 to 350 330 birds, 814 points",
  ]
  for tab in [first, second] {
    expect listed(tab) == rows and not is_told(tab)
    tab.reload()
    expect listed(tab) == rows
  }

  expect stored.plans(first, 7) == one_trap_days([:market, :hall, :station])
}

test "if two tabs went on in one town, both show the count that was saved" {
  set_time_limit(120s)
  first = fail_on_tuesday()
  first.set_storage_full(false)
  second = open_town()
  expect text_of(second, "#orders h2") == "Monday evening"
  trap(second, :station)
  file(second, 300, 350, skips_parade: false)
  expect text_of(first, ".desk") == text_of(second, ".desk")
    and text_of(first, "#points") == "814 points"

  first.click("Count another town")
  trap(first, :market)
  expect listing.counts(stored.counts(first), none).size == 2
    and stored.plans(first, 7) == one_trap_days([:market, :station])
}

test "if another tab saves the very same day, this tab's later days are kept" {
  set_time_limit(120s)
  tuesday = Plan { baited: [:hall], band: :yellow }
  first = open_still_town()
  trap(first, :market)
  first.set_storage_full(true)
  play_next(first, tuesday)
  play_next(first, Plan { baited: [:station], band: :blue })
  first.set_storage_full(false)

  second = open_still_town()
  play_next(second, tuesday)
  wait(100ms)
  expect text_of(first, "#orders h2") == "Wednesday evening" and is_told(first)

  play_next(first, Plan { baited: [:lighthouse], band: :green })
  expect becomes_true(2s, () => not is_told(first))
  for tab in [first, second] {
    expect text_of(tab, "#orders h2, #banded") == "Thursday evening | 50"
    tab.reload()
    expect text_of(tab, "#orders h2, #banded") == "Thursday evening | 50"
  }
}

test "each day and report that can't be saved is told of, though the last notice was dismissed" {
  tab = fail_on_tuesday()
  trap(tab, :station)
  expect is_told(tab)
  tab.click("Dismiss")
  file(tab, 300, 350, skips_parade: false)
  expect is_told(tab)
}

test "there's one notice however many saves fail, and none once they're saved" {
  tab = open_still_town()
  tab.set_storage_full(true)
  for square in [Square.market, :hall] { trap(tab, square) }
  expect tab.count(css(".toast")) == 1
  tab.set_storage_full(false)
  trap(tab, :station)
  expect becomes_true(2s, () => tab.count(css(".toast")) == 0)
  expect stored.plans(tab, 7) == one_trap_days([:market, :hall, :station])
}

// Saves a day as another tab would.
fn trap_elsewhere(tab: BrowserTab, number: TownNumber, square: Square, is_heard: Bool = true) {
  var saved = stored.counts(tab)
  saved.add_plan(number, saved.replay(number).days.size, one_trap(square))
  stored.put(tab, saved, is_heard: is_heard)
}

test "a count that gives way to the saved one leaves no traps, form or cages behind" {
  tab = fail_on_tuesday()
  match each("nothing", "a day", "a report") {
    "a day" => trap(tab, :hall)
    "a report" => file(tab, 300, 350, skips_parade: false)
    else => {}
  }

  trap_elsewhere(tab, 7, :station)
  wait(100ms)
  expect text_of(tab, "#orders h2") == "Tuesday evening"

  // The cage has gone from the Town Hall to the Station.
  expect color_at(tab, 277, 366) != "#e23b32" and color_at(tab, 37, 586) == "#e23b32"
}

test "a day or a report is never added to days that another tab saved unheard" {
  tab = fail_on_tuesday()
  tab.set_storage_full(false)
  trap_elsewhere(tab, 7, :mill, is_heard: false)
  if each(true, false) { trap(tab, :station) } else { file(tab, 300, 350, skips_parade: false) }
  expect stored.plans(tab, 7) == one_trap_days([:market, :mill])
    and stored.counts(tab).replay(7).report is none
  expect text_of(tab, "#orders h2") == "Tuesday evening"
  expect tab.has_text(css(".toast"), "couldn't be saved, since another tab had already gone on")
}

test "after a failure, the page still opens where traps were last set, in whichever tab" {
  (is_heard, plays_on) = (each(true, false), each(true, false))
  tab = fail_on_tuesday()
  tab.set_storage_full(false)
  trap_elsewhere(tab, 8, :market, is_heard: is_heard)
  if plays_on { trap(tab, :station) } else { file(tab, 300, 350, skips_parade: false) }
  expect stored.plans(tab, 8) == one_trap_days([:market])
    and stored.plans(tab, 7)[..2] == one_trap_days([:market, :hall])
  tab.visit("/")
  expect tab.address() == if plays_on { "/?town=7" } else { "/?town=8" }
}

test "a save that's damaged after a failure is told of and set aside, and this tab's days are kept" {
  tab = fail_on_tuesday()
  tab.set_storage_full(false)
  stored.put_text(tab, "pigeon")
  expect tab.has_text(css(".toast"), "saved counts couldn't be read")
  trap(tab, :station)
  expect stored.plans(tab, 7) == one_trap_days([:market, :hall, :station])
  expect tab.stored(:unsent, "{stored.key}.unread") == "pigeon"
}

test "if a save fails as it finds damage, the player is told of one and then the other" {
  tab = fail_on_tuesday()
  wait(1s)
  stored.put_text(tab, "pigeon", is_heard: false)
  trap(tab, :station)
  expect becomes_true(2s, () => tab.count(css(".toast")) == 2)
  notices = tab.texts(css(".toast"))
  expect notices[0].contains(notice) and notices[1].contains("saved counts couldn't be read")
}

// A count, as README.md describes it. The model shares nothing with the code.
data Played { traps: List<Square> = [:market], top: Int? = none }

fn Played.row(self, number: Int) -> Text {
  top = @top else return "Town {number} {@traps.size} of 6 days"
  "Town {number} 1 to {top}"
}

// A tab's own counts are those that it has gone on with, and hasn't yet saved.
data Player { tab: BrowserTab, own: Map<TownNumber, Played> = Map(), is_told: Bool = false }

data World { players: List<Player>, saved: Map<TownNumber, Played>, is_full: Bool = false }

const towns: List<TownNumber> = [7, 8, 9]

fn World.shown(self, who: Int, number: TownNumber) -> Played {
  @players[who].own.get(number) else @saved[number]
}

// Each tab has its own traps and reports, so that a count shows which tab it came from.
fn World.play(edit self, who: Int, number: TownNumber, is_report: Bool) {
  var count = @shown(who, number)
  if count.top is not none { return }

  tab = copy @players[who].tab
  open_list(tab)
  tab.click(css("#count-{number}"))
  if is_report or count.traps.size == 6 {
    count.top = 400 + who
    file(tab, 1, 400 + who, skips_parade: false)
  } else {
    count.traps.push(Square.all[who])
    trap(tab, Square.all[who])
  }

  @players[who].own[number] = count
  @players[who].is_told = @is_full
  if @is_full { return }

  for changed, kept in replace(edit @players[who].own, Map()) {
    _ = @players[1 - who].own.swap_remove(changed)
    @saved[changed] = kept
  }
}

fn World.check(self) {
  for number, count in @saved {
    expect stored.plans(@players[0].tab, number) == one_trap_days(count.traps)
    expect stored.counts(@players[0].tab).replay(number).report?.high == count.top
  }

  for who, player in @players {
    expect is_told(player.tab) == player.is_told
    wait(100ms)
    rows = listed(player.tab)
    expect rows.size == towns.size
    for number in towns {
      expect rows.any(row => row.contains(@shown(who, number).row(number)))
    }
  }
}

test "whatever two tabs play as storage fills and empties, it's saved or they're told" {
  set_time_limit(120s)
  var rng = random.new(each(0..6))
  var world = World { players: [], saved: Map.of(towns, number => (number, Played {})) }
  for _ in 0..2 { world.players.push(Player { tab: open_still_town() }) }
  stored.put(world.players[0].tab, archive_of(towns, [one_trap(:market)]))

  for _ in 0..10 {
    who = rng.below(2)
    world.is_full = rng.chance(0.5)
    world.players[who].tab.set_storage_full(world.is_full)
    world.play(who, towns[rng.below(towns.size)], is_report: rng.chance(0.2))
    world.check()
    if world.players[who].is_told and rng.chance(0.7) {
      world.players[who].tab.click("Dismiss")
      world.players[who].is_told = false
    }
  }
}
