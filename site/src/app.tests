import test_tabs { TestColor, css, wait }
import ./playing

with test_tabs

test "the harbor is painted in the last square, on a desk and on a phone" {
  water = TestColor { r: 0x79, g: 0xb4, b: 0xcf, a: 255 }
  tab = playing.open_town()
  wide = tab.bounding_box(css(".stage"))
  expect tab.color_at(css("#backdrop"), wide.width * 0.78, wide.height * 0.82) == water

  tab.resize(390, 800)
  wait(100ms)
  tall = tab.bounding_box(css(".stage"))
  expect tab.color_at(css("#backdrop"), tall.width * 0.71, tall.height * 0.86) == water
  expect not tab.overflows_horizontally(css("html"))
}

test "the calendar marks today, and each day's band" {
  tab = playing.play(2)
  expect tab.texts(css("li[aria-current=true]")) == ["Tue"]
  expect tab.name_of(css("li[aria-current=true] .swatch")) == "Blue"
  playing.file(tab, 1, 500)
  expect tab.texts(css("li[aria-current=true]")) == ["Sun"]
}

test "reading the handbook leaves the traps where they were" {
  tab = playing.open_town()
  tab.click("Market")
  tab.click("How to play")
  expect tab.is_visible("The counter's handbook")
  tab.press("escape")
  expect not tab.is_visible("The counter's handbook") and tab.is_visible("1 of 4 set")
}
