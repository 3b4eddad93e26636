// The figures here were worked out separately, from the ids of the birds in each of town 7's traps.
import test_tabs
import ./playing { color_at, file, play, text_of }

with test_tabs

test "the parade is counted by catches and by temper" {
  set_time_limit(120s)
  tab = play(6)
  file(tab, 300, 350)
  expect text_of(tab, "tbody tr")
    == "Three or more 27 27 67 | Caught twice 68 68 68 | "
      + "Caught once 134 134 0 | Never caught 101 0 0"
  expect text_of(tab, "#findings li")
    == "Greedy birds: 3% of the town, 23% of recaptures. | "
      + "Wary birds: 8% of the town, 1% of recaptures. | You tried 12 of the 12 squares."
  expect color_at(tab, 44, 224) == "#f2a263"

  tab.click("By temper")
  expect text_of(tab, "tbody tr") == "Greedy 10 10 31 | Ordinary 294 204 103 | Wary 26 15 1"
  expect color_at(tab, 44, 224) == "#f5a493" and color_at(tab, 66, 224) == "#dfe8c2"
}

test "with no recapture, there are no shares of recaptures" {
  tab = play(1)
  file(tab, 300, 350)
  expect text_of(tab, "#findings li") == "You tried 4 of the 12 squares."
}
