// Whether the page fits its window.
import test_tabs { BrowserTab, css }
import ./playing { file, play }

with test_tabs

fn expect_inside(tab: BrowserTab, parts: Str, card: Str) {
  frame = tab.bounding_box(card)
  for part in tab.bounding_boxes(parts) {
    expect frame.x <= part.x and part.x + part.width <= frame.x + frame.width
  }
}

test "at 320 px, all six band colors are inside the morning's card" {
  tab = play(2)
  tab.resize(320, 640)
  tab.click("On to Wednesday")
  expect tab.count(css(".bands input")) == 6
  expect_inside(tab, css(".bands input"), css(".orders"))
}

test "at 320 px, all of the parade's figures are in view" {
  (sorting, row) = each(("By catches", "Caught twice 13 13 13"), ("By temper", "Greedy 10 7 3"))
  tab = play(2)
  tab.resize(320, 640)
  file(tab, 300, 350)
  tab.click(sorting)
  expect tab.texts(css("tbody tr")).has(row)
  expect_inside(tab, css("th, td"), css("div:has(> table)"))
}
