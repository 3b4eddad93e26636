test "a number always gives the same town, and the next number gives another" {
  expect Town(7).birds == Town(7).birds and Town(7).roosts == Town(7).roosts
  expect Town(7).birds != Town(8).birds
}

test "every square begins with a flock" (number: TownNumber) {
  expect Set.of(Town(number).roosts).size == 12
}

test "a flock moves at most one street in a night" (number: TownNumber) {
  before = Town(number)
  var after = copy before
  after.pass_night()
  for flock, roost in after.roosts {
    expect roost == before.roosts[flock] or roost.is_beside(before.roosts[flock])
  }
}

test "flocks move far more often in a restless town" {
  var moves = [0, 0], flocks = [0, 0]
  for number in 1..=60 {
    var town = Town(number)
    before = copy town.roosts
    town.pass_night()
    kind = if town.character.is_restless { 1 } else { 0 }
    for flock, roost in town.roosts {
      flocks[kind] += 1
      if roost != before[flock] { moves[kind] += 1 }
    }
  }

  expect 10 <= 100 * moves[0] / flocks[0] <= 20
  expect 55 <= 100 * moves[1] / flocks[1] <= 65
}
