import test_tabs { BrowserTab, css, wait }
import ./art/brush
import ./art/crowd
import ./art/geometry { Shape }
import ./playing { color_at, file, open_town, play, resume, resume_after, text_of }
import ./rules/catches { Plan }
import ./rules/samples { game_of, watched_week, week }
import ./rules/squares { Square }

with test_tabs

test "a trap appears in the square that's baited, and flies the chosen color" {
  tab = open_town()
  expect color_at(tab, 302, 395) == "clear"
  tab.click("Town Hall")
  expect color_at(tab, 302, 395) == "#e23b32"
  tab.click("Green band")
  expect color_at(tab, 302, 395) == "#17a25c"
  tab.click("Town Hall")
  expect color_at(tab, 302, 395) == "clear"
}

test "dusk falls on the squares that weren't baited, and cages on those that were" {
  tab = play(2)
  wait(3s)
  expect color_at(tab, 360, 340) == "clear" and color_at(tab, 120, 100) != "clear"
  expect color_at(tab, 277, 366) == "#1f74e8"
}

test "a watched square is lit, and has a spotter and no cage" {
  tab = resume_after(7, watched_week[..2])
  wait(3s)

  // The Town Hall is baited, and the Market, which is 220 below it, is watched.
  expect color_at(tab, 277, 366) == "#1f74e8" and color_at(tab, 267, 584) == "#a5e6cf"
  expect color_at(tab, 360, 383) != "clear" and color_at(tab, 360, 603) == "clear"
}

test "a bird that came in a band stands on gold, whether it was caught or seen" {
  tab = resume_after(7, watched_week[..2])
  tab.set_reduced_motion(true)
  tab.reload()
  days = game_of(7, watched_week[..2]).days
  on_gold = crowd.arriving(days[1], :wide, timeline.settled_time).filter(
    bird => [-9.0, 0.0, 9.0].any(
      off => color_at(tab, bird.place.x + off * bird.size, bird.place.y + 2.5 * bird.size)
        == brush.gold
    )
  )

  // The traps caught 13 of Monday's birds, and the spotters saw 7.
  expect on_gold.size == 13 + 7 and on_gold.all(bird => days[0].has_caught(bird.id))
}

// Where a number is, on a ruler that ends at 400.
fn along(number: F64) -> F64 { 40.0 + 2.2 * number }

test "the parade marks the truth, the report and the textbook on one ruler" {
  tab = play(2)
  file(tab, 280, 380, skips_parade: false)
  wait(3s)
  expect not tab.is_visible("There are 330 pigeons.")
  wait(4s)
  expect tab.is_visible("There are 330 pigeons.")

  flag = [327.0, 330.0, 333.0].map(number => color_at(tab, along(number), 211))
  expect flag == ["clear", "#252c42", "clear"]
  report = [277.0, 281.0, 379.0, 383.0].map(number => color_at(tab, along(number), 604))
  expect report == ["clear", "#b23f2c", "#b23f2c", "clear"]
  textbook = [139.0, 143.0, 243.0, 415.0].map(number => color_at(tab, along(number), 660))
  expect textbook == ["clear", "#2c5fa8", "#fffaf0", "#2c5fa8"]

  // 13 birds were caught twice, and 87 once. These are tiles in the back row.
  tiles = [12.0, 22.0, 92.0, 102.0, 272.0].map(number => color_at(tab, along(number), 224))
  expect tiles == ["#f7c877", "#f9e6a8", "#f9e6a8", "#cfdde3", "#cfdde3"]
}

// Both towns are greedy, wary and restless. The last in line is the uncaught bird with the highest
// id.
test "the smallest and the largest town line up to their last bird, on a desk and on a phone" {
  set_time_limit(120s)
  (number, truth, ruler_end, last_bird) =
    each((9, 120.0, 150.0, "Little Waddle"), (69, 420.0, 450.0, "Dame Muffin"))
  (width, picture, column, front_row) =
    each((1280, Shape.wide, 10.0, 538.0), (390, Shape.tall, 20.0, 711.0))
  tab = resume(number, 6)
  tab.resize(width, 800)
  file(tab, 1, 100)
  expect text_of(tab, "#verdict h2") == "There are {truth.to_fixed(0)} pigeons."

  step = (picture.width - 80.0) / ruler_end
  flag = [-8.0, 0.0, 8.0].map(off => color_at(tab, 40.0 + step * truth + off, 213, shape: picture))
  expect flag == ["clear", "#252c42", "clear"]

  // The last column's front tile has a bird painted over it, and there's nothing after it.
  last = 40.0 + step * (truth - column / 2.0)
  expect color_at(tab, last, front_row, shape: picture) is not "clear" | "#cfdde3"
  expect color_at(tab, last + step * column, front_row, shape: picture) == "clear"

  scale = tab.bounding_box(css(".stage")).width / picture.width
  tab.point_at(css(".stage"), last * scale, front_row * scale)
  expect text_of(tab, ".close-up") == "{last_bird} Never caught ordinary"
}

test "a textbook range that's longer than the ruler runs off its end" {
  // The textbook says 552, or 382 to 797, and so the ruler ends at 600.
  tab = resume(2964, 3)
  file(tab, 1, 100)
  marks =
    [378.0, 384.0, 552.0, 620.0].map(number => color_at(tab, 40.0 + 880.0 * number / 600.0, 660))
  expect marks == ["clear", "#2c5fa8", "#fffaf0", "#2c5fa8"]
}

const spotters_green = "#176b56"

test "the spotters' range has a third bar, on a desk and on a phone" {
  (width, picture, rows) =
    each((1280, Shape.wide, [548.0, 604.0, 660.0]), (320, Shape.tall, [715.0, 795.0, 874.0]))
  tab = resume_after(7, watched_week)
  tab.resize(width, 800)
  file(tab, 300, 350)

  // The ruler ends at 400, to take in the spotters' 375. Their range starts at 247.
  marks = [(320.0, 0), (180.0, 1), (241.0, 2), (251.0, 2), (375.0, 2), (410.0, 2)].map(
    ((number, bar)) => color_at(
      tab,
      40.0 + (picture.width - 80.0) * number / 400.0,
      rows[bar],
      shape: picture,
    )
  )
  expect marks == ["#b23f2c", "#2c5fa8", "clear", spotters_green, "#fffaf0", spotters_green]
}

test "spotters with no number have no bar, and the others stay where they were" {
  tab = resume_after(7, [watched_week[0], Plan { ..watched_week[1], watched: [:observatory] }])
  file(tab, 300, 400)
  expect color_at(tab, along(350), 604) == "#b23f2c" and color_at(tab, along(100), 660) == "#2c5fa8"
  expect color_at(tab, along(350), 660) == "clear" and color_at(tab, along(350), 716) == "clear"
}

test "a spotters' range that's all beyond the ruler has a stub at the picture's edge" {
  tuesday = Plan { baited: [:hall], band: :blue, watched: [:park, :observatory, :lighthouse] }
  tab = resume_after(7, [watched_week[0], tuesday])
  expect text_of(tab, "#spotters-estimate") == "4029 or 711 to 22892"
  file(tab, 300, 350)
  expect color_at(tab, 920, 660) == "clear" and color_at(tab, 950, 660) == spotters_green
}

test "with reduced motion, the cages and the verdict are there at once" {
  tab = open_town()
  tab.set_reduced_motion(true)
  playing.spring(tab, week[0])
  expect color_at(tab, 277, 366) == "#e23b32"
  file(tab, 280, 380, skips_parade: false)
  expect tab.is_visible("There are 330 pigeons.") and color_at(tab, along(330), 215) == "#252c42"
}

// The squares that have birds over them, when motion is reduced.
fn circled(tab: BrowserTab) -> List<Square> {
  Square.all.filter(square => {
    bird = crowd.circling(square, :wide, timeline.settled_time)[0]
    color_at(tab, bird.place.x, bird.place.y - 17.0 * bird.size) != "clear"
  })
}

test "birds circle yesterday's busiest squares, and no others" {
  tab = open_town()
  tab.set_reduced_motion(true)
  tab.reload()
  expect circled(tab) == [:mill, :church, :park]
  playing.spring(tab, week[0])
  tab.click("On to Tuesday")
  expect circled(tab) == [:church, :bakery, :park]
}
