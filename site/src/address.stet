// Which town is on show. The page's address says, so Back and shared links lead to it.
import router
import ./rules/new_town
import ./rules/town { TownNumber }
import ./saving

var home_town: TownNumber = saving.career.latest else random_town()

pub live number: TownNumber = requested_town() else @home_town

fn random_town() -> TownNumber { 1 + Random.below(town.last_number) }

fn requested_town() -> TownNumber? {
  text = try router.query("town")
  TownNumber.of(try text.to_int())
}

// An address with no town means whichever was played last, so it wouldn't lead back to this count.
task put_town_in_address {
  run while requested_town() is none

  router.replace("?town={@home_town}")
}

pub fn visit(chosen: TownNumber) {
  if chosen != @number { router.push("?town={chosen}") }
}

pub fn visit_new_town() { visit(new_town.pick(saving.career, @number, random_town())) }
