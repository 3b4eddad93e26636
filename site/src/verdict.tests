// The figures here were worked out separately, from the ids of the birds in each day's traps.
import test_tabs { BrowserTab, css }
import ./playing { file, play, resume, resume_after, text_of }
import ./rules/catches { Plan }
import ./rules/samples { wary_week, watched_week }

with test_tabs

test "a right report earns its stake, and is compared with the textbook's" {
  tab = play(2)
  file(tab, 230, 330)
  expect text_of(tab, "#verdict h2") == "There are 330 pigeons."
  expect text_of(tab, "#points, #rank") == "656 points | Inspector of Pigeons"
  expect text_of(tab, "#yours") == "You said 230 to 330, and you were right."
  expect text_of(tab, "#textbooks")
    == "The textbook said 243. Its range of 142 to 416 would have scored 272."
}

test "a narrow miss earns nothing, and the textbook still declines" {
  (low, high, miss) = each((328, 329, "1 too low"), (332, 335, "2 too high"))
  tab = play(1)
  file(tab, low, high)
  expect text_of(tab, "#points") == "0 points"
  expect text_of(tab, "#yours") == "You said {low} to {high}, which is {miss}."
  expect text_of(tab, "#textbooks")
    == "The textbook gave no number, since no bird was caught again."
}

test "a challenge links to the town, and keeps the answer secret" {
  tab = play(1)
  file(tab, 230, 330)
  tab.click("Challenge a friend")
  copied = tab.copied() else ""
  expect copied.starts_with("I scored 656 counting the pigeons of Great Roostford. Your turn: http")
  expect copied.ends_with("/?town=7")
}

// Expects the notebook to have one rumor for each of `parts`, whose moral contains it.
fn expect_gossip(tab: BrowserTab, parts: [Str]) {
  tab.click("Gossip")
  morals = tab.texts(css(".topic .hint"))
  expect morals.size == parts.size
  for i, part in parts { expect morals[i].contains(part) }
}

test "in a greedy town, the gossip warns of it, and the textbook falls short" {
  tab = resume(1, 6)
  expect_gossip(tab, ["seldom move", "Few birds here learn", "a fifth too low"])
  file(tab, 300, 340)
  expect text_of(tab, "#verdict h2, #points") == "There are 331 pigeons. | 849 points"
  expect text_of(tab, "#textbooks")
    == "The textbook said 277. Its range of 241 to 317 would have scored 0."
  expect text_of(tab, "#findings li")
    == "Greedy birds: 16% of the town, 59% of recaptures. | "
      + "Wary birds: 10% of the town, 0% of recaptures. | You tried 12 of the 12 squares."
  tab.click("By temper")
  expect text_of(tab, "tbody tr") == "Greedy 53 48 120 | Ordinary 246 168 83 | Wary 32 22 0"
}

test "in a wary town, the gossip warns of it, and the textbook overshoots" {
  tab = resume(2, 6)
  expect_gossip(tab, ["seldom move", "a quarter too high", "few greedy regulars"])
  file(tab, 150, 150)
  expect text_of(tab, "#verdict h2, #points") == "There are 150 pigeons. | 1,000 points"
  expect text_of(tab, "#textbooks")
    == "The textbook said 203. Its range of 143 to 288 would have scored 533."
  tab.click("By temper")
  expect text_of(tab, "tbody tr") == "Greedy 1 1 0 | Ordinary 80 59 31 | Wary 69 42 0"
}

test "in a restless town, the gossip warns of it, and the parade agrees with the notebook" {
  tab = resume(868, 6)
  expect text_of(tab, "#banded, #estimate") == "73 | 93 or 73 to 123"
  expect_gossip(tab, ["flocks wander", "Few birds here learn", "few greedy regulars"])
  file(tab, 73, 123)
  expect text_of(tab, "#verdict h2, #points") == "There are 120 pigeons. | 814 points"
  expect text_of(tab, "tbody tr")
    == "Three or more 13 13 30 | Caught twice 20 20 20 | Caught once 40 40 0 | Never caught 47 0 0"
}

test "a textbook range that passes 500 is shown whole, and is said to be cut before it's scored" {
  (number, days, best, low, high, points) = each(
    (2964, 3, 552, 382, 797, 604),  // Uncut, this would earn 87.
    (96, 2, 442, 78, 2511, 79),     // One recapture gives a range that's wider than the whole form.
    (2964, 6, 544, 456, 650, 0),    // The cut doesn't make a miss right.
  )
  tab = resume(number, days)
  expect text_of(tab, "#estimate") == "{best} or {low} to {high}"
  file(tab, 1, 500)
  expect text_of(tab, "#points") == "1 point"
  expect text_of(tab, "#textbooks")
    == "The textbook said {best}. Its range of {low} to {high}, cut to 500 to fit the form, "
      + "would have scored {points}."
}

test "the spotters' range is cut and scored, and the rest of Sunday goes by traps alone" {
  tab = resume_after(7, watched_week)
  file(tab, 300, 350)
  expect text_of(tab, "#verdict h2, #points") == "There are 330 pigeons. | 814 points"
  expect text_of(tab, "#textbooks")
    == "The textbook said 219. Its range of 164 to 293 would have scored 0."
  expect text_of(tab, "#spotters")
    == "The spotters said 375. Their range of 247 to 567, cut to 500 to fit the form, "
      + "would have scored 307."
  expect text_of(tab, "tbody tr:last-child") == "Never caught 197 0 0"
  expect text_of(tab, "#findings li:last-child") == "You tried 7 of the 12 squares."

  with_spotters = text_of(tab, "#points, #textbooks, tbody tr, #findings li")
  unwatched = resume_after(7, watched_week.map(plan => Plan { ..plan, watched: [] }))
  file(unwatched, 300, 350)
  expect text_of(unwatched, "#points, #textbooks, tbody tr, #findings li") == with_spotters
  expect unwatched.count(css("#spotters")) == 0
}

test "in a wary town the spotters beat the textbook, and neither range is cut" {
  tab = resume_after(100, wary_week)
  file(tab, 1, 500)
  expect tab.texts(css("#verdict h2, #textbooks, #spotters")) == [
    "There are 132 pigeons.",
    "The textbook said 224. Its range of 144 to 350 would have scored 0.",
    "The spotters said 134. Their range of 98 to 183 would have scored 700.",
  ]
}

test "spotters who saw no band are said to have given no number" {
  tab = resume_after(7, [watched_week[0], Plan { ..watched_week[1], watched: [:observatory] }])
  file(tab, 300, 350)
  expect text_of(tab, "#spotters") == "The spotters gave no number, since they saw no banded bird."
}

test "a spotters' range that has closed up to one wrong number scores nothing" {
  tab = resume_after(86_291, [
    Plan { baited: [:mill, :market, :hall], band: :red },
    Plan { baited: [:statue, :station], band: :yellow, watched: [:market] },
    Plan { baited: [:mill, :school], band: :blue, watched: [:market] },
    Plan { baited: [:lighthouse, :observatory, :statue], band: :green },
    Plan { baited: [:cinema, :hall, :market, :bakery], band: :pink },
    Plan { baited: [:lighthouse, :hall, :statue, :mill], band: :violet },
  ])
  expect text_of(tab, "#banded, #estimate, #spotters-estimate")
    == "122 | 328 or 220 to 488 | 122 or 122 to 122"
  file(tab, 200, 250)
  expect tab.texts(css("#verdict h2, #points, #textbooks, #spotters")) == [
    "There are 219 pigeons.",
    "814 points",
    "The textbook said 328. Its range of 220 to 488 would have scored 0.",
    "The spotters said 122. Their range of 122 to 122 would have scored 0.",
  ]
}
