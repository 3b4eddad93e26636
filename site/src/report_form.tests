// Town 7 has 330 pigeons.
import random
import test_tabs { BrowserTab, css, role, wait }
import ./playing { file, play, resume, text_of }

with test_tabs

test "the fields and the slider follow each other, and the stake follows both" {
  tab = play(1)
  tab.click("Report early")
  expect tab.value("At least") == "51" and tab.value("At most") == "500"
  tab.type("At least", "200")
  expect tab.value("Minimum") == "200"
  tab.type("Maximum", "300")
  expect tab.value("At most") == "300"
  expect text_of(tab, "#stake") == "Worth 656 points if you're right."
}

test "a range that's blank, backward or off the form can't be filed" {
  tab = play(1)
  tab.click("Report early")
  for mistake in ["", "50", "501", "lots", "-3", "300.5"] {
    tab.type("At most", mistake)
    expect tab.is_disabled("File the report")
    tab.press("enter")
    expect text_of(tab, "#stake") == "Give two numbers from 1 to 500, with the smaller first."
  }

  tab.type("Maximum", "400")
  expect tab.value("At most") == "400" and tab.is_enabled("File the report")
}

table End | field: Str | thumb: Str {
  lower   | "At least" | "Minimum"
  upper   | "At most"  | "Maximum"
}

fn thumb_at(tab: BrowserTab, end: End) -> Int {
  tab.value(end.thumb).to_int() else panic("a slider's value is a number")
}

fn nudge(tab: BrowserTab, end: End, to: Int) {
  tab.focus(end.thumb)
  distance = to - thumb_at(tab, end)
  for _ in 0..distance.abs() {
    tab.press(if distance > 0 { "right" } else { "left" })
  }
}

// Each thumb is 16 px wide, and its inner edge points at its value.
fn point_at_thumb(tab: BrowserTab, end: End, value: Int) {
  slider = css("[aria-label='Your range']")
  box = tab.bounding_box(slider)
  middle = if end == :lower { 8.0 } else { 24.0 }
  tab.point_at(slider, middle + (box.width - 32.0) * F64(value - 1) / 499.0, box.height / 2.0)
}

// A pixel is more than one bird, so the arrow keys finish what the drag can't.
fn drag(tab: BrowserTab, end: End, to: Int) {
  from = thumb_at(tab, end)
  point_at_thumb(tab, end, from)
  tab.pointer_down()
  for tenth in 1..=10 { point_at_thumb(tab, end, from + (to - from) * tenth / 10) }
  tab.pointer_up()
  expect (thumb_at(tab, end) - to).abs() <= 2
  nudge(tab, end, to)
}

fn open_form(low: Int, high: Int) -> BrowserTab {
  tab = resume(7, 2)
  tab.click("Report early")
  tab.type("At least", "{low}")
  tab.type("At most", "{high}")
  tab
}

fn fields(tab: BrowserTab) -> Text { "{tab.value("At least")} to {tab.value("At most")}" }

test "moving a thumb leaves what was typed in the other field" {
  set_time_limit(120s)
  (low, high, typed_in, text, moved, to, expected) = each(
    (200, 250, End.lower, "300", End.upper, 350, "300 to 350"),
    (300, 350, End.upper, "250", End.lower, 200, "200 to 250"),
    (200, 250, End.lower, "", End.upper, 350, " to 350"),
  )
  tab = open_form(low, high)
  tab.type(typed_in.field, text)
  if each(true, false) { drag(tab, moved, to) } else { nudge(tab, moved, to) }
  expect fields(tab) == expected and tab.is_disabled("File the report") == text.is_empty()
  if text.is_empty() { return }

  expect "{thumb_at(tab, :lower)} to {thumb_at(tab, :upper)}" == expected
  tab.click("File the report")
  tab.click("Skip to the result")
  expect text_of(tab, "#points") == if to == 350 { "814 points" } else { "0 points" }
}

const entries = ["", "lots", "0", "501", "300.5", "1", "45", "0120", "260", "333", "480", "500"]
const thumb_keys = ["left", "right", "pageup", "pagedown", "home", "end"]

test "each step changes just its own field, and only a proper range is shown and can be filed" {
  set_time_limit(120s)
  var rng = random.new(each(0..4))
  tab = open_form(200, 250)
  var texts: List<Text> = ["200", "250"]
  for _ in 0..30 {
    end = End.all[rng.below(2)]
    before = thumb_at(tab, end)
    if rng.chance(0.4) {
      texts[Int(end)] = entries[rng.below(entries.size)]
      tab.type(end.field, texts[Int(end)])
    } else {
      if rng.chance(0.5) {
        tab.press_in(end.thumb, thumb_keys[rng.below(thumb_keys.size)])
      } else {
        point_at_thumb(tab, end, before)
        tab.pointer_down()
        point_at_thumb(tab, end, 1 + rng.below(500))
        tab.pointer_up()
      }

      if thumb_at(tab, end) != before { texts[Int(end)] = "{thumb_at(tab, end)}" }
    }

    expect fields(tab) == texts.join(" to ")
    (low, high) = (texts[0].to_int() else 0, texts[1].to_int() else 0)
    is_proper = 1 <= low <= high <= 500
    expect tab.is_enabled("File the report") == is_proper
    if is_proper {
      expect (thumb_at(tab, :lower), thumb_at(tab, :upper)) == (low, high)
    }
  }
}

test "a range below the number banded gets a warning" {
  tab = play(1)
  tab.click("Report early")
  tab.type("At least", "10")
  tab.type("At most", "50")
  expect text_of(tab, "#stake") == "That can't be right. You've banded 51 yourself."
}

test "an early report can be put away, and the week goes on" {
  tab = play(1)
  tab.click("Report early")
  tab.click("Not yet")
  tab.click("On to Tuesday")
  expect tab.is_visible(role(:heading, "Tuesday morning"))
}

test "Enter moves on from a half-filled form, and files a full one" {
  tab = play(1)
  tab.click("Report early")
  tab.type("At least", "300")
  tab.press("enter")
  expect tab.is_focused("At most")
  tab.type("At most", "350")
  tab.press("enter")
  tab.click("Skip to the result")
  expect text_of(tab, "#yours") == "You said 300 to 350, and you were right."
}

test "Enter on the slider's lower thumb doesn't file a half-set range" {
  tab = play(1)
  tab.click("Report early")
  tab.type("Minimum", "300")
  tab.press_in("Minimum", "enter")
  expect text_of(tab, "#orders h2") == "Your report to the council"
  expect tab.value("At least") == "300"
}

test "of all the form's controls, Enter files only from its last field and its button" {
  set_time_limit(120s)
  tab = resume(7, 1)
  tab.click("Report early")
  tab.focus("At least")
  for _ in 0..each(0..tab.count(css("form :is(input, button)"))) { tab.press("tab") }
  should_file = tab.is_focused("At most") or tab.is_focused("File the report")
  tab.press("enter")
  expect tab.is_visible(role(:heading, "Sunday parade")) == should_file
}

// Stet drops these second presses by itself. test/second_click.py tries the form's own guard.
test "a double click or tap that opens the form doesn't also file it" {
  // This town's last catch is so large that "File the report" appears right under the pointer.
  tab = resume(1330, 6)
  opener = tab.bounding_box("Write the report")
  if each(true, false) {
    tab.double_click("Write the report")
  } else {
    tab.tap("Write the report")
    tab.tap("File the report")
  }

  expect tab.is_visible(role(:heading, "Your report to the council"))
  expect tab.bounding_box("File the report").overlaps(opener)

  wait(1s)
  tab.click("File the report")
  expect tab.is_visible(role(:heading, "Sunday parade"))
}
