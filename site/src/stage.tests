import test_tabs { wait }
import ./playing { color_at, open_town, play }

with test_tabs

test "a trap appears in the square that's baited, and flies the chosen color" {
  tab = open_town()
  expect color_at(tab, 302, 395) == "clear"
  tab.click("Town Hall")
  expect color_at(tab, 302, 395) == "#e23b32"
  tab.click("Green band")
  expect color_at(tab, 302, 395) == "#17a25c"
  tab.click("Town Hall")
  expect color_at(tab, 302, 395) == "clear"
}

test "dusk falls on the squares that weren't baited, and cages on those that were" {
  tab = play(2)
  wait(3s)
  expect color_at(tab, 360, 340) == "clear" and color_at(tab, 120, 100) != "clear"
  expect color_at(tab, 277, 366) == "#1f74e8"
}
