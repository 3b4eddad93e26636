// Whether the page fits its window.
import test_tabs { BrowserTab, css, wait }
import ./playing { file, open_list, play, resume, resume_after }
import ./rules/archive { Archive }
import ./rules/birds { Band }
import ./rules/catches { Plan }
import ./rules/samples { watched_week, week }
import ./rules/scoring { Report }
import ./rules/town
import ./stored

with test_tabs

fn expect_inside(tab: BrowserTab, parts: Str, card: Str) {
  frame = tab.bounding_box(card)
  for part in tab.bounding_boxes(parts) {
    expect frame.x <= part.x and part.x + part.width <= frame.x + frame.width
  }
}

test "at 320 px, all six band colors are inside the morning's card" {
  tab = play(2)
  tab.resize(320, 640)
  tab.click("On to Wednesday")
  expect tab.count(css(".bands input")) == 6
  expect_inside(tab, css(".bands input"), css(".orders"))
}

test "at 320 px, all of the parade's figures are in view" {
  (sorting, row) = each(("By catches", "Caught twice 13 13 13"), ("By temper", "Greedy 10 7 3"))
  tab = play(2)
  tab.resize(320, 640)
  file(tab, 300, 350)
  tab.click(sorting)
  expect tab.texts(css("tbody tr")).has(row)
  expect_inside(tab, css("th, td"), css("div:has(> table)"))
}

test "at 320 px, all five of the colors' columns are in view, also beside the report's form" {
  tab = resume(4242, 6)
  tab.resize(320, 640)
  if each(false, true) { tab.click("Write the report") }
  tab.click("Colors")
  expect tab.texts(css("tbody tr")) == [
    "Red 88 34 of 178 19% 461", "Blue 51 31 of 207 15% 341", "Green 76 23 of 102 23% 337",
    "Pink 48 8 of 54 15% 324", "Violet 54 – – –",
  ]
  expect_inside(tab, css("th, td"), css(".topic"))
  expect not tab.overflows_horizontally(css("html, div:has(> table)"))
}

test "at 320 px, starred totals are in view, and each row is still one line" {
  tab = resume(1330, 6, has_touch: each(false, true))
  tab.resize(320, 640)
  tab.click("Colors")
  expect tab.count(css("td", text: "288*")) == 2
  expect_inside(tab, css("th, td, #raised"), css(".topic"))
  expect not tab.overflows_horizontally(css("html, div:has(> table)"))
  expect tab.bounding_boxes(css("tbody tr")).all(row => row.height < 35.0)
}

test "the notebook's five tabs are whole at every phone's width, by touch and by mouse" {
  set_time_limit(120s)
  tab = resume(7, 1, has_touch: each(false, true))

  // This is much quicker if the birds aren't painted between widths.
  tab.set_reduced_motion(true)
  tab.reload()
  for width in 320..=450 {
    tab.resize(width, 800)
    expect tab.count(css("[role=tab]")) == 5
    expect_inside(tab, css("[role=tab]"), css("[role=tablist]"))
    expect not tab.overflows_horizontally(css("[role=tablist], [role=tab]"))
  }
}

// The usual phones, and both sides of each width at which the layout changes.
const widths = [320, 340, 360, 380, 381, 390, 430, 431, 560, 561, 940, 941, 1280]

// Each of these holds its contents, if it's on show.
const cards = [".masthead", ".desk > ol", ".orders", ".desk > .paper", "dialog", ".toast"]
const contents = "button, canvas, dd, dt, h1, h2, input, li, p, small, td, th"

// A table's box reaches into its card's padding, and so is always wider than the notebook's panel.
const boxes = "div:not(.topic), dl, fieldset, li, td, ul"

// Tries what's on show at each width.
fn expect_fit(tab: BrowserTab) {
  for width in widths {
    tab.resize(width, 800)
    expect not tab.overflows_horizontally(css("html"))
    for card in cards {
      if tab.count(css(card)) == 0 { continue }
      expect_inside(tab, css("{card} :is({contents})"), css(card))
      expect not tab.overflows_horizontally(css("{card}, {card} :is({boxes})"))
    }

    // A sign that's wider than its square covers the next one, or is cut off by the picture's edge.
    if tab.count(css(".square")) == 0 { continue }
    signs = tab.bounding_boxes(css(".sign"))
    for i, sign in signs { expect not signs[..i].any(other => other.overlaps(sign)) }
    expect_inside(tab, css(".sign, .visit, .stage > .prompt"), css(".stage"))
  }
}

// Town 1330 has 420 birds, and so the longest figures, and town 96's range ends at 2511.
test "every table, figure and control fits its card, in each scene, at each width and by touch too" {
  set_time_limit(120s)
  (number, days, steps) = each(
    (1330, 0, List<Text>()),
    (1330, 0, ["How to play"]),
    (1330, 5, ["On to Saturday", "Gossip"]),
    (1330, 6, ["Colors"]),
    (1330, 6, ["Write the report", "Regulars"]),
    (96, 2, ["Days"]),
  )
  tab = resume(number, days, has_touch: each(false, true))
  for step in steps { tab.click(step) }
  expect_fit(tab)
}

test "all six colors fit, with a line for each, at each width" {
  set_time_limit(120s)
  tab = resume_after(1330, List.filled_by(6, day => Plan { ..week[day], band: Band.all[day] }))
  tab.click("Colors")
  expect tab.count(css("tbody tr")) == 6
  expect_fit(tab)
  for width in widths {
    tab.resize(width, 800)
    expect tab.bounding_boxes(css("tbody tr")).all(row => row.height < 35.0)
  }
}

test "the verdict and both of the parade's tables fit their cards, at each width" {
  set_time_limit(120s)
  (low, high, sorting) = each((420, 420, "By catches"), (380, 420, "By temper"))
  tab = resume(1330, 6, has_touch: each(false, true))
  file(tab, low, high)
  tab.click(sorting)
  tab.click("Challenge a friend")
  wait(1s)
  expect_fit(tab)
}

// These towns have the longest name, numbers and scores, and there are enough of them to scroll.
test "the list of counts fits, and so does the top of the page, at each width" {
  set_time_limit(120s)
  var saved = Archive()
  for number in 99_970..=99_999 {
    saved.add_plan(number, 0, week[0])
    birds = town.population(number)
    if number > 99_971 { saved.add_report(number, Report { low: birds, high: birds }) }
  }

  tab = resume(99_973, 0)
  stored.put(tab, saved)
  open_list(tab)
  expect tab.count(css("#count-99973")) == 1
  expect_fit(tab)
}

test "no sign covers a square's earlier catches, however many there are" {
  set_time_limit(120s)
  watching = Plan { baited: [:hall, :market, :church], band: :red, watched: [:statue] }
  later = each(week[0], watching)
  tab = resume_after(1330, List.filled_by(each(3, 4, 5), day => if day == 0 {
    week[0]
  } else {
    later
  }))

  tab.click(css("#orders .primary"))
  for width in widths {
    tab.resize(width, 800)
    signs = tab.bounding_boxes(css(".sign"))
    for visit in tab.bounding_boxes(css(".visit")) {
      expect not signs.any(sign => sign.overlaps(visit))
    }
  }
}

// On Thursday in town 3076, the Old General's sign is the longest that a search of towns found.
const crowded = Plan { baited: [:mill], band: :red, watched: [:statue, :school, :cinema] }

test "the spotters' signs, notes, controls and figures fit, at each width" {
  set_time_limit(120s)
  tab = resume_after(3076, [week[0], week[0], week[0], crowded])
  expect tab.texts(css("#catch-statue")) == ["Old General: 157 seen, 69 banded"]
  steps = each(
    ["Spotters"],
    ["On to Friday", "Spotter", "Market"],
    ["On to Friday", "Spotter", "Market", "Station", "Quayside", "Star Hill"],
  )
  for step in steps { tab.click(step) }
  expect_fit(tab)
  if tab.count(css(".sign.tally")) == 0 { return }

  // Two such signs could be side by side, or one at the picture's edge.
  for width in widths {
    tab.resize(width, 800)
    square = tab.bounding_box(css("#catch-statue"))
    expect tab.bounding_box(css("#catch-statue .sign")).width <= square.width
  }
}

test "a wild figure from the spotters fits the notebook and the verdict, at each width" {
  set_time_limit(120s)
  tuesday = Plan { baited: [:hall], band: :blue, watched: [:park, :observatory, :lighthouse] }
  tab = resume_after(7, [watched_week[0], tuesday])
  if each(false, true) { file(tab, 300, 350) }
  wait(1s)
  expect_fit(tab)
}

test "the notice of a failed save fits, at each width" {
  set_time_limit(120s)
  tab = playing.open_town()
  tab.set_storage_full(true)
  playing.spring(tab, week[0])
  wait(1s)
  expect tab.count(css(".toast")) == 1
  expect_fit(tab)
}

test "at 320 px, the handbook opens at its top, and the keyboard reaches its end" {
  tab = playing.open_town()
  tab.resize(320, 640)
  tab.click("How to play")
  wait(1s)
  expect tab.bounding_box(css("dialog h2")).y >= tab.bounding_box(css("dialog")).y
  tab.press("tab")
  expect tab.is_focused("Back to the pigeons")
}
