import ./birds { Band, Temper }

test "a number always gives the same town, and the next number gives another" {
  expect Town(7).birds == Town(7).birds and Town(7).roosts == Town(7).roosts
  expect Town(7).birds != Town(8).birds
}

test "every square begins with a flock" (number: TownNumber) {
  expect Set.of(Town(number).roosts).size == 12
}

test "a flock moves at most one street in a night" (number: TownNumber) {
  before = Town(number)
  var after = copy before
  after.pass_night()
  for flock, roost in after.roosts {
    expect roost == before.roosts[flock] or roost.is_beside(before.roosts[flock])
  }
}

test "flocks move far more often in a restless town" {
  var moves = [0, 0], flocks = [0, 0]
  for number in 1..=60 {
    var town = Town(number)
    before = copy town.roosts
    town.pass_night()
    kind = if town.character.is_restless { 1 } else { 0 }
    for flock, roost in town.roosts {
      flocks[kind] += 1
      if roost != before[flock] { moves[kind] += 1 }
    }
  }

  expect 10 <= 100 * moves[0] / flocks[0] <= 20
  expect 55 <= 100 * moves[1] / flocks[1] <= 65
}

// On how many days in a hundred a bird that lives at the Town Hall ends up in a trap.
fn percent_caught(temper: Temper, bands: List<Band>, baited: [Square]) -> Int {
  bird = Bird { flock: 0, temper, plumage: :slate, bands }
  var rng = random.new(1), caught = 0
  for _ in 0..2000 {
    if forage(bird, :hall, baited, edit rng).is_caught { caught += 1 }
  }

  caught / 20
}

test "being caught makes a greedy bird keener and a wary one shy" {
  everywhere = Square.all
  expect 61 <= percent_caught(:greedy, [], everywhere) <= 69
  expect 81 <= percent_caught(:greedy, [:red], everywhere) <= 89
  expect 46 <= percent_caught(:ordinary, [], everywhere) <= 54
  expect 46 <= percent_caught(:ordinary, [:red], everywhere) <= 54
  expect 41 <= percent_caught(:wary, [], everywhere) <= 49
  expect 3 <= percent_caught(:wary, [:red], everywhere) <= 7
}

test "only a greedy bird that knows the traps crosses the street for bait" {
  expect percent_caught(:greedy, [:red], [:bakery]) >= 60
  expect percent_caught(:greedy, [], [:bakery]) <= 6
  expect percent_caught(:ordinary, [:red], [:bakery]) <= 6
}

test "a bird that's caught again arrives in yesterday's band and leaves in two" {
  var town = Town(7)
  first = town.trap(Plan { baited: [:hall, :market], band: :red })
  second = town.trap(Plan { baited: [:hall, :market], band: :blue })
  expect not first.captures.any(capture => capture.had_band())

  again = second.captures.filter(capture => first.has_caught(capture.bird))
  expect 0 < again.size < second.captures.size
  for capture in again {
    expect capture.worn == [:red] and town.birds[capture.bird].bands == [:red, :blue]
  }
}

test "no square has more birds than one of the three busiest" (number: TownNumber) {
  town = Town(number)
  crowds = Square.all.map(square => town.birds.count(bird => town.roosts[bird.flock] == square))
  expect town.busiest_squares().map(square => crowds[Int(square)])
    == crowds.sorted().reversed()[..3]
}

test "a spotter sees every bird that isn't at a trap, whatever its temper" (number: TownNumber) {
  var town = Town(number)
  _ = town.trap(Plan { baited: [:hall, :statue, :market, :church], band: :red })

  // The same day is played once for each square, since a day has room for only three spotters.
  var seen = List<Size>()
  for square in Square.all.filter(other => other != :hall) {
    var again = copy town
    day = again.trap(Plan { baited: [:hall], band: :blue, watched: [square] })
    seen.extend(day.sightings.map(sighting => sighting.bird))
  }

  outings = forage_all(town.birds, town.roosts, [:hall], edit town.rng)
  expect seen.size == Set.of(seen).size
  for id, outing in outings { expect seen.has(id) == (outing.square != :hall) }
}

test "a greedy bird that crosses the street to bait isn't in its own square" {
  bird = Bird { flock: 0, temper: :greedy, plumage: :slate, bands: [:red] }
  var rng = random.new(1)
  for _ in 0..200 {
    expect forage(bird, :hall, [:bakery], edit rng).square != :hall
  }
}
