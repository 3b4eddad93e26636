import ../rules/catches { Plan }
import ../rules/town { Town, TownNumber }
import ../rules/samples { days_of, ids }

test "a catch of any size is all there, inside its cage, when the cage drops" {
  count: Size = each(1, 2, 7, 8, 20, 43, 150, 420)
  day = days_of([(:red, ids(1, count))])[0]
  figures = arriving(day, :wide, drop_time)
  expect figures.map(bird => bird.id).sorted() == List.filled_by(count, i => i + 1)

  // The Town Hall's doorstep is at (360, 380).
  for bird in figures {
    expect bird.pose is :standing(_)
    expect 260.0 < bird.place.x < 460.0 and 390.0 < bird.place.y < 470.0
  }
}

test "birds land in their old bands, and then get the day's" {
  day = days_of([(:red, [1]), (:blue, [1, 2])])[1]
  expect arriving(day, :wide, drop_time).map(bird => bird.bands) == [[], [:red]]
  expect arriving(day, :wide, 3).map(bird => bird.bands) == [[:blue], [:red, :blue]]
}

test "they have all flown two seconds into the morning" {
  day = days_of([(:red, ids(1, 30))])[0]
  expect leaving(day, :tall, 0).size == 30 and leaving(day, :tall, 2).is_empty()
}

test "a square that a saved plan lists twice has its birds once" {
  var town = Town(7)
  day = town.trap(Plan { baited: [:hall, :hall], band: :red })
  expect arriving(day, :wide, drop_time).size == day.captures.size
}

test "birds fly off in the band that they were just given" {
  day = days_of([(:red, [1]), (:blue, [1, 2])])[1]
  expect leaving(day, :wide, 0).map(bird => bird.bands) == [[:blue], [:red, :blue]]
}

test "the picture has the birds that were caught or seen, once each, in the bands that they really wear" (
  number: TownNumber,
  first: Plan,
  second: Plan,
  shape: Shape,
) {
  var town = Town(number)
  for plan in [first, second] {
    day = town.trap(plan)
    met = day.captures.map(capture => capture.bird) + day.sightings.map(sighting => sighting.bird)
    expected = met.sorted().map(id => (Int(id), town.birds[id].bands))
    for figures in [arriving(day, shape, banding_time), leaving(day, shape, 0)] {
      expect figures.sorted_by(bird => bird.id).map(bird => (bird.id, bird.bands)) == expected
    }
  }
}
