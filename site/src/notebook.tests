// The figures here were worked out separately, from the ids of the birds in each of town 7's traps.
import test_tabs
import ./playing { play, spring, text_of }
import ./rules/catches { Plan }

with test_tabs

test "the textbook gives no number until a bird is caught again" {
  tab = play(1)
  expect text_of(tab, "#estimate") == "No number until a bird is caught again."
  tab.click("On to Tuesday")
  spring(tab, Plan { squares: [:lighthouse], band: :blue })
  expect text_of(tab, "#summary").contains("none had been caught before")
  expect text_of(tab, "#estimate") == "No number until a bird is caught again."
}

test "the notebook adds up a whole week" {
  set_time_limit(120s)
  tab = play(6)
  expect text_of(tab, "#banded") == "229" and text_of(tab, "#estimate") == "316 or 267 to 374"
  expect text_of(tab, "tbody tr")
    == "Monday 51 0 – | Tuesday 62 13 243 | Wednesday 43 10 324 | "
      + "Thursday 41 16 331 | Friday 94 48 319 | Saturday 73 48 316"

  tab.click("Colors")
  expect text_of(tab, "tbody tr")
    == "Red 85 65 of 208 31% | Blue 62 43 of 251 17% | "
      + "Green 41 34 of 167 20% | Pink 94 20 of 73 27% | Violet 73 – –"

  tab.click("Regulars")
  expect text_of(tab, "#frequencies") == "Caught once: 134. Twice: 68. More often: 27."
  expect text_of(tab, ".regulars li:first-child") == "Big Gravy 5 times"
}

test "the evening brings a rumor, and the notebook keeps those that have been heard" {
  tab = play(3)
  vicar = "They are very forgiving creatures. Or dim."
  expect text_of(tab, "#orders q") == vicar
  tab.click("Gossip")
  expect text_of(tab, ".topic q") == "Same birds, same gutters, year after year. | {vicar}"
}

test "a color's share is never set beside birds that got it afterward" {
  // 13 of Tuesday's 62 were in red, but that was while 51 birds wore it.
  tab = play(1)
  tab.click("On to Tuesday")
  spring(tab, Plan { ..playing.week[1], band: :red })
  tab.click("Colors")
  expect text_of(tab, "tbody tr") == "Red 100 – –"
}
