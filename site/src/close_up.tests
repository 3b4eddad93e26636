import test_tabs { BrowserTab, css, wait }
import ./art/crowd
import ./art/formation { Formation }
import ./art/geometry { Shape }
import ./playing { file, play, resume, resume_after, text_of }
import ./rules/catches { Plan }
import ./rules/samples { game_of, watched_week, week }
import ./rules/squares { Square }

with test_tabs

fn card_at(tab: BrowserTab, x: F64, y: F64, shape: Shape = :wide) -> Text {
  scale = tab.bounding_box(css(".stage")).width / shape.width
  tab.point_at(css(".stage"), x * scale, y * scale)
  text_of(tab, ".close-up")
}

test "a caged bird shows its name and bands, but not its temper" {
  tab = play(2)
  wait(3s)

  // The last bird in the Town Hall's cage is number 315.
  expect card_at(tab, 430, 448) == "Old Soot red, blue"
  expect not tab.bounding_box(css(".close-up canvas"))
    .overlaps(tab.bounding_box(css(".close-up b")))
  expect card_at(tab, 120, 100) == ""
}

test "the parade shows a bird's temper too, until the pointer leaves" {
  tab = play(2)
  file(tab, 300, 350)

  // The first bird that was caught twice is number 42.
  expect card_at(tab, 51, 240) == "Big Gravy red, blue greedy"
  legs = [43.5, 31.5].map(x => tab.color_at(css(".close-up canvas"), x, 64))
  expect legs.map(band => (band.r, band.g, band.b)) == [(0xe2, 0x3b, 0x32), (0x1f, 0x74, 0xe8)]
  tab.hover("New town")
  expect tab.count(css(".close-up")) == 0
}

fn expect_whole_card(tab: BrowserTab) {
  (frame, card) = (tab.bounding_box(css(".stage")), tab.bounding_box(css(".close-up")))
  expect frame.x <= card.x and card.x + card.width <= frame.x + frame.width
  expect frame.y <= card.y and card.y + card.height <= frame.y + frame.height
}

test "on a phone, the card of a bird in the bottom row isn't cut off" {
  tab = resume(1330, 5)
  tab.resize(390, 800)
  wait(3s)
  expect card_at(tab, 370, 895, shape: :tall) == "Uncle Noodle red, blue, pink"
  expect_whole_card(tab)
}

test "a card is whole all over the cages and the parade, at any width" {
  set_time_limit(120s)
  (width, picture) = each((320, Shape.tall), (570, Shape.wide), (1280, Shape.wide))

  // Thursday's cages touch all four edges of the town, and one is in the middle.
  tab = resume(1330, 4)
  tab.resize(width, 800)
  wait(3s)
  for i, bird in crowd.arriving(game_of(1330, week[..4]).days[3], picture, 3) {
    if i % 3 > 0 { continue }
    expect card_at(tab, bird.place.x, bird.place.y - 10.0, shape: picture) != ""
    expect_whole_card(tab)
  }

  // The town's 420 birds stand along a ruler that ends at 450.
  file(tab, 1, 100)
  ground = Formation(picture, [420])
  for position in [0, 19, 220, 239, 400, 419] {
    spot = ground.tile(position).moved(10, 15)
    expect card_at(tab, spot.x, spot.y, shape: picture) != ""
    expect_whole_card(tab)
  }
}

test "a bird's card can be opened and closed with the keyboard" {
  tab = resume(7, 2)
  file(tab, 300, 350)
  tab.press_in("New town", "tab")
  tab.press("right")
  expect text_of(tab, ".close-up") == "Big Gravy red, blue greedy"
  tab.press(each("escape", "tab"))
  expect text_of(tab, ".close-up") == ""
}

test "an arrow with Ctrl, Alt or Meta is left to the browser" {
  tab = resume(7, 2)
  file(tab, 300, 350)
  tab.press_in("New town", "tab")
  tab.press("right")
  for modifier in ["ctrl", "alt", "meta"] {
    tab.press("{modifier}+right")
    expect text_of(tab, ".close-up b") == "Big Gravy"
  }

  tab.press("right")
  expect text_of(tab, ".close-up b") == "Captain Crumb"
}

test "the arrow keys reach every bird on show, in the cages and in the parade" {
  set_time_limit(120s)
  (is_parade, width, key) =
    each((false, 1280, "right"), (false, 390, "up"), (true, 1280, "down"), (true, 390, "left"))
  game = game_of(9, week)
  tab = resume(9, 6)
  tab.resize(width, 800)
  if is_parade { file(tab, 1, 500) } else { wait(3s) }

  var expected = List<Text>(), seen = List<Text>()
  tab.press_in("New town", "tab")
  for id, bird in game.town.birds {
    if not is_parade and not game.days[5].has_caught(id) { continue }
    bands = if bird.bands.is_empty() {
      "Never caught"
    } else {
      bird.bands.map(band => band.name).join(", ")
    }

    temper = if is_parade { " {bird.temper.name}" } else { "" }
    expected.push("{words.bird_name(id)} {bands}{temper}")
    tab.press(key)
    seen.push(text_of(tab, ".close-up"))
  }

  expect seen.size == if is_parade { 120 } else { 19 }
  expect seen.sorted() == expected.sorted()
}

test "a bird that's seen shows the bands that it had, and has a name only if it has one" {
  set_time_limit(120s)
  (square, seen, banded) = each((Square.observatory, 20, 0), (Square.market, 18, 6))
  plans = [watched_week[0], Plan { baited: [:hall, :statue], band: :blue, watched: [square] }]
  tab = resume_after(7, plans)
  wait(3s)
  expect text_of(tab, "#catch-{square.name}") == "{square.title}: {seen} seen, {banded} banded"

  // The traps caught 36, and each of those has a blue band.
  var cards = List<Text>()
  tab.press_in("New town", "tab")
  for _ in 0..36 + seen {
    tab.press("right")
    cards.push(text_of(tab, ".close-up"))
  }

  known = game_of(7, plans).days[1].sightings.filter(sighting => sighting.had_band())
  expect cards.filter(card => not card.ends_with("blue"))
    == List<Text>.filled(seen - banded, "No name Never caught")
      + known.map(sighting => "{words.bird_name(sighting.bird)} red")
}
