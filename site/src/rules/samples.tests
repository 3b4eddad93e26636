// Days that are written by hand, for other tests.
import ./birds { Band }
import ./catches { Capture, Day, Plan }
import ./census { Census }
import ./town { TownNumber }

// Each entry has a day's band and the ids of the birds that were caught.
pub fn days_of(catches: List<(Band, List<Size>)>) -> List<Day> {
  var days = List<Day>()
  for (band, birds) in catches {
    var day = Day(Plan { squares: [:hall], band })
    for bird in birds {
      if day.has_caught(bird) { continue }
      worn = days.filter(earlier => earlier.has_caught(bird)).map(earlier => earlier.plan.band)
      day.record(Capture { bird, square: :hall, plumage: :slate, worn })
    }

    days.push(day)
  }

  days
}

pub fn ids(first: Size, last: Size) -> List<Size> {
  var found = List<Size>()
  for id in first..=last { found.push(id) }
  found
}

// Town 7 from Monday to Thursday, with all six spotters.
pub const watched_week: List<Plan> = [
  Plan { squares: [:hall, :statue, :market, :church], band: :red },
  Plan { squares: [:hall, :statue], band: :blue, watched: [:market, :park] },
  Plan { squares: [:mill, :school], band: :red, watched: [:cinema, :church] },
  Plan { squares: [:hall, :observatory], band: :green, watched: [:station, :statue] },
]

// Town 100, which is wary: a row of traps on each of three days, and then two spotters a day.
pub const wary_week: List<Plan> = [
  Plan { squares: [:mill, :church, :school, :observatory], band: :red },
  Plan { squares: [:bakery, :hall, :statue, :park], band: :yellow },
  Plan { squares: [:station, :market, :cinema, :lighthouse], band: :blue },
  Plan { squares: [:mill, :school], band: :green, watched: [:church, :observatory] },
  Plan { squares: [:hall, :park], band: :pink, watched: [:bakery, :statue] },
  Plan { squares: [:station, :cinema], band: :violet, watched: [:market, :lighthouse] },
]

pub fn game_of(number: TownNumber, plans: [Plan]) -> Census {
  var game = Census(number)
  for plan in plans { game.run_day(plan) }
  game
}
