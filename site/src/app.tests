import test_tabs { TestColor, css, open_tab, wait }
import ./playing

with test_tabs

test "the harbor is painted in the last square, on a desk and on a phone" {
  water = TestColor { r: 0x79, g: 0xb4, b: 0xcf, a: 255 }
  tab = playing.open_town()
  wide = tab.bounding_box(css(".stage"))
  expect tab.color_at(css("#backdrop"), wide.width * 0.78, wide.height * 0.82) == water

  tab.resize(390, 800)
  wait(100ms)
  tall = tab.bounding_box(css(".stage"))
  expect tab.color_at(css("#backdrop"), tall.width * 0.71, tall.height * 0.86) == water
  expect not tab.overflows_horizontally(css("html"))
}
