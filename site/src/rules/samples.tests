// Days, games and saves for other tests.
import ./archive { Archive }
import ./birds { Band }
import ./catches { Day, Encounter, Plan }
import ./census { Census }
import ./town { TownNumber }

// Each entry has a day's band and the ids of the birds that were caught.
pub fn days_of(catches: List<(Band, List<Size>)>) -> List<Day> {
  var days = List<Day>()
  for (band, birds) in catches {
    var day = Day(Plan { baited: [:hall], band })
    for bird in birds {
      if day.has_caught(bird) { continue }
      worn = days.filter(earlier => earlier.has_caught(bird)).map(earlier => earlier.plan.band)
      day.record(Encounter { bird, square: :hall, plumage: :slate, worn })
    }

    days.push(day)
  }

  days
}

pub fn ids(first: Size, last: Size) -> List<Size> {
  var found = List<Size>()
  for id in first..=last { found.push(id) }
  found
}

// A day with one trap.
pub const market = Plan { baited: [:market], band: :red }

// The usual week, which has no spotters.
pub const week: List<Plan> = [
  Plan { baited: [:hall, :statue, :market, :church], band: :red },
  Plan { baited: [:hall, :statue, :bakery, :park], band: :blue },
  Plan { baited: [:mill, :school, :market, :cinema], band: :red },
  Plan { baited: [:hall, :observatory, :station, :lighthouse], band: :green },
  Plan { baited: [:church, :statue, :park, :bakery], band: :pink },
  Plan { baited: [:hall, :school, :market, :cinema], band: :violet },
]

// Town 7 from Monday to Thursday, with all six spotters.
pub const watched_week: List<Plan> = [
  Plan { baited: [:hall, :statue, :market, :church], band: :red },
  Plan { baited: [:hall, :statue], band: :blue, watched: [:market, :park] },
  Plan { baited: [:mill, :school], band: :red, watched: [:cinema, :church] },
  Plan { baited: [:hall, :observatory], band: :green, watched: [:station, :statue] },
]

// Town 100, which is wary: a row of traps on each of three days, and then two spotters a day.
pub const wary_week: List<Plan> = [
  Plan { baited: [:mill, :church, :school, :observatory], band: :red },
  Plan { baited: [:bakery, :hall, :statue, :park], band: :yellow },
  Plan { baited: [:station, :market, :cinema, :lighthouse], band: :blue },
  Plan { baited: [:mill, :school], band: :green, watched: [:church, :observatory] },
  Plan { baited: [:hall, :park], band: :pink, watched: [:bakery, :statue] },
  Plan { baited: [:station, :cinema], band: :violet, watched: [:market, :lighthouse] },
]

pub fn game_of(number: TownNumber, plans: [Plan]) -> Census {
  var game = Census(number)
  for plan in plans { game.run_day(plan) }
  game
}

// A save in which each of these towns has been played with these plans.
pub fn archive_of(numbers: [TownNumber], plans: [Plan]) -> Archive {
  var saved = Archive()
  for number in numbers {
    for day, plan in plans { saved.add_plan(number, day, plan) }
  }

  saved
}
