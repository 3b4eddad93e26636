import ./catches { Plan }
import ./samples { game_of }
import ./town { TownNumber }

test "the parade agrees with the notebook, whatever the player did" (
  number: TownNumber,
  plans: List<Plan>,
  sorting: Sorting,
) {
  game = game_of(number, plans)
  counts = headcounts(game.town.birds, sorting)
  expect counts.sum(count => count.birds) == town.population(number)
  expect counts.sum(count => count.banded) == catches.banded_count(game.days)
  expect counts.sum(count => count.recaptures) == catches.recapture_count(game.days)
}
