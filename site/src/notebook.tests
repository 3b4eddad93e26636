// The figures here were worked out separately, from the ids of the birds in each of town 7's traps.
import test_tabs { BrowserTab, css }
import ./playing { play, resume, resume_after, spring, text_of }
import ./rules/catches { Plan }
import ./rules/samples { wary_week, watched_week, week }

with test_tabs

test "the textbook gives no number until a bird is caught again" {
  tab = play(1)
  expect text_of(tab, "#estimate") == "No number until a bird is caught again."
  tab.click("On to Tuesday")
  spring(tab, Plan { baited: [:lighthouse], band: :blue })
  expect text_of(tab, "#summary").contains("none had been caught before")
  expect text_of(tab, "#estimate") == "No number until a bird is caught again."
}

test "the notebook adds up a whole week" {
  set_time_limit(120s)
  tab = play(6)
  expect text_of(tab, "#banded") == "229" and text_of(tab, "#estimate") == "316 or 267 to 374"
  expect text_of(tab, "tbody tr")
    == "Monday 51 0 – | Tuesday 62 13 243 | Wednesday 43 10 324 | "
      + "Thursday 41 16 331 | Friday 94 48 319 | Saturday 73 48 316"

  tab.click("Colors")
  expect text_of(tab, "tbody tr")
    == "Red 85 65 of 208 31% 272 | Blue 62 43 of 251 17% 362 | "
      + "Green 41 34 of 167 20% 229* | Pink 94 20 of 73 27% 343 | Violet 73 – – –"

  tab.click("Regulars")
  expect text_of(tab, "#frequencies") == "Caught once: 134. Twice: 68. More often: 27."
  expect text_of(tab, ".regulars li:first-child") == "Big Gravy 5 times"
}

test "an earlier day's figure isn't raised to the number banded since" {
  tab = resume_after(7, [
    Plan { baited: [:market], band: :red },
    Plan { baited: [:hall], band: :yellow },
    Plan { baited: [:mill, :school, :cinema, :park], band: :blue },
  ])
  expect text_of(tab, "#banded, #estimate") == "85 | 326 or 149 to 711"
  expect text_of(tab, "tbody tr") == "Monday 16 0 – | Tuesday 17 4 68 | Wednesday 58 2 326"
}

test "the evening brings a rumor, and the notebook keeps those that have been heard" {
  tab = play(3)
  vicar = "They are very forgiving creatures. Or dim."
  expect text_of(tab, "#orders q") == vicar
  tab.click("Gossip")
  expect text_of(tab, ".topic q") == "Same birds, same gutters, year after year. | {vicar}"
}

test "a color's share is never set beside birds that got it afterward" {
  // 13 of Tuesday's 62 were in red, but that was while 51 birds wore it.
  tab = play(1)
  tab.click("On to Tuesday")
  spring(tab, Plan { ..week[1], band: :red })
  tab.click("Colors")
  expect text_of(tab, "tbody tr") == "Red 100 – – –"
}

fn color_rows(tab: BrowserTab) -> List<Text> {
  tab.click("Colors")
  tab.texts(css("tbody tr"))
}

test "each color suggests a total from its counts, until it's used again" {
  tab = play(2)
  on_tuesday: List<Text> = ["Red 51 13 of 62 21% 243", "Blue 62 – – –"]
  expect color_rows(tab) == on_tuesday and text_of(tab, "#estimate").starts_with("243 or")
  expect tab.texts(css("th")) == ["Color", "Worn by", "Caught since", "Share", "Suggests"]
  for part in ["“Suggests” is", "may not be mixing", "Using a color again restarts"] {
    expect tab.has_text(css(".topic .hint"), part)
  }

  tab.click("On to Wednesday")
  expect color_rows(tab) == on_tuesday

  // This is 666.5 rounded up, where 62 divided by 9% would be 689.
  spring(tab, week[2])
  expect color_rows(tab) == ["Red 85 – – –", "Blue 62 4 of 43 9% 667"]
}

test "a reload keeps the colors' totals" {
  set_time_limit(120s)
  tab = play(5)
  on_friday: List<Text> = [
    "Red 85 38 of 135 28% 302",
    "Blue 62 31 of 178 17% 356",
    "Green 41 17 of 94 18% 227",
    "Pink 94 – – –",
  ]
  expect color_rows(tab) == on_friday and text_of(tab, "#estimate").starts_with("319 or")
  tab.reload()
  expect color_rows(tab) == on_friday
}

test "a total below the number banded is raised and starred, and a line gives its own ratio" {
  (number, days, banded, totals, ratios) = each(
    (7, 5, 204, "302 | 356 | 227 | –", ""),
    (7, 6, 229, "272 | 362 | 229* | 343 | –", "green 201"),
    (12, 5, 133, "190 | 133 | 133* | –", "green 113"),
    (1330, 6, 288, "332 | 288* | 288* | 355 | –", "blue 257, green 242"),
  )
  tab = resume(number, days)
  tab.click("Colors")
  expect text_of(tab, "#banded") == "{banded}" and text_of(tab, "td:last-child") == totals
  line = "* Raised to the number banded. By the ratio alone: {ratios}."
  expect text_of(tab, "#raised") == if ratios.is_empty() { "" } else { line }
}

test "a color's total isn't cut to 500" { expect color_rows(resume(4242, 2))[0].ends_with("% 778") }

test "a color that's on none of the later catches has a share, but no total" {
  tab = resume_after(7, [week[0], Plan { baited: [:lighthouse], band: :blue }])
  expect color_rows(tab) == ["Red 51 0 of 12 0% –", "Blue 12 – – –"]
}

test "the colors' totals are the same with or without spotters" {
  plans = each(watched_week, watched_week.map(plan => Plan { ..plan, watched: [] }))
  expect color_rows(resume_after(7, plans))
    == ["Red 80 14 of 52 27% 297", "Blue 36 18 of 91 20% 182", "Green 52 – – –"]
}

const figures = "#banded, #estimate, #spotters-estimate"

test "the spotters' figure stands beside the textbook's, which is the same without them" {
  unwatched = resume_after(7, [watched_week[0], Plan { ..watched_week[1], watched: [] }])
  expect text_of(unwatched, figures) == "74 | 141 or 83 to 242"
  expect not unwatched.is_visible("The spotters say")
  catch_alone = text_of(unwatched, "#summary, tbody tr")
  unwatched.click("Spotters")
  expect unwatched.is_visible("No spotter has gone out yet.")

  tab = resume_after(7, watched_week[..2])
  expect text_of(tab, figures) == "74 | 141 or 83 to 242 | 430 or 208 to 888"
  expect tab.is_visible("The spotters say") and text_of(tab, "#summary, tbody tr") == catch_alone
}

test "the spotters' figure follows the week, and their tab lists each watch in reading order" {
  tab = resume_after(7, watched_week[..2])
  tab.click("On to Wednesday")
  spring(tab, watched_week[2])
  expect text_of(tab, "#spotters-estimate") == "447 or 275 to 726"
  tab.click("On to Thursday")
  spring(tab, watched_week[3])
  tab.reload()
  expect text_of(tab, "#estimate, #spotters-estimate") == "219 or 164 to 293 | 375 or 247 to 567"

  tab.press_in("Days", "end")
  expect tab.texts(css("tbody tr")) == [
    "Tuesday Bandstand 41 1", "Tuesday Market 18 6", "Wednesday Church Yard 50 9",
    "Wednesday The Roxy 6 0", "Thursday Old General 9 5", "Thursday Station 2 1",
  ]
}

test "the spotters give no number until they've seen a band, but their watch has a row" {
  hall = Plan { baited: [:hall], band: :red }
  (number, plans, row) = each(
    (
      7,
      [watched_week[0], Plan { ..watched_week[1], watched: [:observatory] }],
      "Tuesday Star Hill 20 0",
    ),
    (96, [hall, Plan { ..hall, watched: [:mill] }], "Tuesday Mill Lane 0 0"),
  )
  tab = resume_after(number, plans)
  expect text_of(tab, "#spotters-estimate") == "No number until a banded bird is seen."
  tab.click("Spotters")
  expect text_of(tab, "tbody tr") == row
}

test "the spotters' range keeps up with the number banded, on a day without them" {
  tuesday = Plan { baited: [:bakery, :park, :school], band: :blue, watched: [:hall] }
  tab = resume_after(7, [watched_week[0], tuesday])
  expect text_of(tab, "#catch-hall, #spotters-estimate")
    == "Town Hall: 31 seen, 9 banded | 176 or 92 to 334"
  tab.click("On to Wednesday")
  spring(tab, Plan { baited: [:mill, :station, :cinema, :lighthouse], band: :red })
  expect text_of(tab, "#banded, #spotters-estimate") == "116 | 176 or 116 to 334"
}

test "wary birds fool the textbook, but not the spotters" {
  expect text_of(resume_after(100, wary_week), figures)
    == "90 | 224 or 144 to 350 | 134 or 98 to 183"
}
