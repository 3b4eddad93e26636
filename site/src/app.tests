import test_tabs { BrowserTab, TestColor, css, wait }
import ./art/geometry { Shape }
import ./playing
import ./rules/catches { Plan }
import ./rules/samples { watched_week, week }
import ./rules/squares { Square }

with test_tabs

test "the game in README.md goes as it's shown there" {
  tab = playing.play(1)
  expect playing.text_of(tab, "#summary").starts_with("You caught 51 pigeons,")
  tab.click("On to Tuesday")
  playing.spring(tab, week[1])
  expect playing.text_of(tab, "#summary").starts_with("You caught 62 pigeons, and 13 (21%) had")
  expect playing.text_of(tab, "#estimate") == "243 or 142 to 416"

  playing.file(tab, 300, 350)
  expect playing.text_of(tab, "#verdict h2, #points") == "There are 330 pigeons. | 814 points"
  tab.click("Challenge a friend")
  expect tab.has_text(css(".toast"), "Copied a link to this town.")
}

test "a count that catches nothing still has a notebook, a report and a parade" {
  tab = playing.resume(9, 0)
  playing.spring(tab, Plan { baited: [:cinema], band: :red })
  expect playing.text_of(tab, "#summary") == "The traps are empty. Not one pigeon came."
  tab.click("Colors")
  expect tab.is_visible("No bird has a band yet.")
  tab.click("Regulars")
  expect playing.text_of(tab, "#frequencies") == "Caught once: 0. Twice: 0. More often: 0."

  tab.click("Report early")
  expect tab.value("At least") == "1" and tab.value("At most") == "500"
  tab.click("File the report")
  tab.click("Skip to the result")
  expect playing.text_of(tab, "#verdict h2, #points, #rank")
    == "There are 120 pigeons. | 1 point | Junior Seed Clerk"
  expect playing.text_of(tab, "tbody tr")
    == "Three or more 0 0 0 | Caught twice 0 0 0 | Caught once 0 0 0 | Never caught 120 0 0"
  expect playing.text_of(tab, "#findings li") == "You tried 1 of the 12 squares."
}

test "the harbor is painted in the last square, on a desk and on a phone" {
  water = TestColor { r: 0x79, g: 0xb4, b: 0xcf, a: 255 }
  tab = playing.open_town()
  wide = tab.bounding_box(css(".stage"))
  expect tab.color_at(css("#backdrop"), wide.width * 0.78, wide.height * 0.82) == water

  tab.resize(390, 800)
  wait(100ms)
  tall = tab.bounding_box(css(".stage"))
  expect tab.color_at(css("#backdrop"), tall.width * 0.71, tall.height * 0.86) == water
  expect not tab.overflows_horizontally(css("html"))
}

test "the calendar marks today, and each day's band" {
  tab = playing.play(2)
  expect tab.texts(css("li[aria-current=true]")) == ["Tue"]
  expect tab.name_of(css("li[aria-current=true] .swatch")) == "Blue"
  playing.file(tab, 1, 500)
  expect tab.texts(css("li[aria-current=true]")) == ["Sun"]
}

test "reading the handbook leaves the traps where they were" {
  tab = playing.open_town()
  tab.click("Market")
  tab.click("How to play")
  expect tab.is_visible("The counter's handbook")
  tab.press("escape")
  expect not tab.is_visible("The counter's handbook") and tab.is_visible("1 of 4 set")
}

// Taps a square where its birds will stand, which is below its middle.
fn tap_paving(tab: BrowserTab, square: Str) {
  tab.finger_down(square, 60, 85)
  tab.finger_up()
}

test "on a phone, each scene scrolls into view, and a tap on a square doesn't linger" {
  tab = playing.open_town()
  tab.resize(390, 660)
  tap_paving(tab, "Town Hall")
  tab.click("Spring the traps")
  wait(3s)
  expect tab.bounding_box(css(".stage")).y >= 0.0 and tab.count(css(".close-up")) == 0
  tap_paving(tab, css("#catch-hall"))
  expect tab.count(css(".close-up")) == 1

  playing.file(tab, 100, 400, skips_parade: false)
  expect tab.bounding_box(css(".stage")).y >= 0.0
  wait(7s)
  expect not tab.overflows_horizontally(css("html"))
}

test "each square's button lies over its picture" {
  (width, shape) = each((1280, Shape.wide), (390, Shape.tall))
  tab = playing.open_town()
  tab.resize(width, 800)
  frame = tab.bounding_box(css(".stage"))
  scale = frame.width / shape.width
  for square in Square.all {
    button = tab.bounding_box(css("#square-{square.name}"))
    corner = shape.doorstep(square).moved(-120, -100)
    expect button.x.is_near(frame.x + corner.x * scale, 1)
      and button.y.is_near(frame.y + corner.y * scale, 1)
  }
}

test "random use never breaks the page" {
  set_time_limit(120s)
  playing.play(each(0, 2)).run_random_steps(40)
}

test "towns that share a name are told apart by their numbers" {
  tab = playing.open_town()
  for number in [7, 4242] {
    tab.visit("/?town={number}")
    expect playing.text_of(tab, "hgroup p").starts_with("Town {number}: Great Roostford Council")
  }
}

test "the handbook says what can fool a spotter, and what can't" {
  tab = playing.open_town()
  tab.click("How to play")
  for part in [
    "Wary birds can't hide from a spotter",
    "you've banded reads low",
    "you haven't reads high",
    "Bait next door can also draw banded regulars out of sight",
  ] {
    expect tab.has_text(css("#on-spotters"), part)
  }

  expect not tab.has_text(css("dialog"), "Temper can't fool")
}

test "random use never breaks a morning that has spotters posted" {
  set_time_limit(120s)
  tab = playing.resume_after(7, watched_week[..3])
  tab.click("On to Thursday")
  playing.lay_out(tab, watched_week[3])
  tab.run_random_steps(40)
}

test "the best score doesn't give the result away during the parade" {
  tab = playing.play(1)
  playing.file(tab, 230, 330, skips_parade: false)
  expect playing.text_of(tab, "#career") == ""
}

test "the career counts each town that has a report, and gives the best score" {
  tab = playing.open_town()
  for (counted, low, high) in [(7, 230, 330), (1, 300, 340), (2, 151, 160)] {
    tab.visit("/?town={counted}")
    playing.spring(tab, week[0])
    playing.file(tab, low, high)
  }

  tab.visit("/?town=3")
  playing.spring(tab, week[0])
  expect playing.text_of(tab, "#career") == "3 towns counted, best 849"
}
