import test_tabs { BrowserTab, css, role }
import ./playing { play, spring, text_of, week }

with test_tabs

fn open_list(tab: BrowserTab) { tab.click(css("#your-counts")) }

fn rows(tab: BrowserTab) -> List<Text> { tab.texts(css("dialog tbody tr")) }

fn choose(tab: BrowserTab, number: Int) { tab.click(css("#count-{number}")) }

test "a half-played count can be found again, and Back returns to the town that was left" {
  tab = play(3)
  tab.click("New town")
  spring(tab, week[0])
  other = (tab.address(), text_of(tab, "hgroup p, #summary"))
  tab.visit("/")
  expect text_of(tab, "#your-counts") == "Your counts (2 unfinished)"

  open_list(tab)
  expect rows(tab).first() == "Great Roostford 7 3 of 6 days"
  choose(tab, 7)
  expect tab.address() == "/?town=7" and tab.count(role(:dialog)) == 0
  expect text_of(tab, "#orders h2, #banded, #estimate")
    == "Wednesday evening | 133 | 324 or 216 to 487"

  tab.back()
  expect (tab.address(), text_of(tab, "hgroup p, #summary")) == other
  expect tab.is_visible(role(:heading, "Monday evening"))
}
