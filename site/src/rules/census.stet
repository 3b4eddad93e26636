// A whole game: up to six days of trapping, and then one report.
import ./birds { Band }
import ./catches { Day, Plan, spotter_count }
import ./estimates { Estimate, Source }
import ./history
import ./scoring { Report }
import ./squares { Square }
import ./town { Town, TownNumber }

pub const week_length = 6

pub type Census {
  pub readonly town: Town,
  pub readonly days: List<Day> = [],
  // The squares that were busiest yesterday, before the flocks had a night to wander.
  pub readonly busy_squares: List<Square>,
  pub readonly report: Report? = none,
}
  claim @days.size <= 6

  // Each bird keeps its bands: it wears the band of every day that caught it, in order, and no
  // other.
  claim every id in 0..@town.birds.size { @town.birds[id].bands == bands_given(@days, id) }

  // Every catch on record is of a real bird, in a square that was baited that day, and notes the
  // bands of just the earlier days that caught it.
  claim every i, day in @days {
    every capture in day.captures {
      capture.bird < @town.birds.size
        and day.plan.baited.has(capture.square)
        and capture.worn == bands_given(@days[..i], capture.bird)
    }
  }

  // The same goes for every sighting, in a square that was watched.
  claim every i, day in @days {
    every sighting in day.sightings {
      sighting.bird < @town.birds.size
        and day.plan.watched.has(sighting.square)
        and sighting.worn == bands_given(@days[..i], sighting.bird)
    }
  }

  // The notebook's count of banded birds is the number that really wear a band.
  claim catches.first_catches(@days) == @town.birds.count(bird => bird.bands.size > 0)

spec fn bands_given(days: [Day], bird: Int) -> [Band] {
  days.filter(day => day.has_caught(bird)).map(day => day.plan.band)
}

pub fn Census.new(number: TownNumber) -> Census {
  claim result.town.number == number and result.days.is_empty() and result.report is none

  var new_town = Town(number)
  busy_squares = new_town.busiest_squares()
  new_town.pass_night()
  Census { town: new_town, busy_squares }
}

pub fn Census.can_trap(self) -> Bool { @report is none and @days.size < week_length }

pub fn Census.has_bands(self) -> Bool {
  claim result == any bird in @town.birds { bird.bands.size > 0 }

  prove every day in @days {
    if day.captures.size > 0 {
      day.has_caught(day.captures[0].bird) and @town.birds[day.captures[0].bird].bands.size > 0
    }
  }

  @days.any(day => not day.captures.is_empty())
}

pub fn Census.spotters_left(self) -> Int { spotter_count - @days.sum(day => day.plan.watched.size) }

// Whether this many spotters may go out on the next day.
pub fn Census.can_send(self, count: Size) -> Bool {
  claim result
    == (count == 0 or (@has_bands() and @days.sum(day => day.plan.watched.size) + count <= 6))

  count == 0 or (@has_bands() and count <= @spotters_left())
}

// Does nothing once the week is over or the report is in.
pub fn Census.run_day(edit self, plan: Plan) {
  claim @town.number == old @town.number and @town.birds.size == old @town.birds.size
  claim @report == old @report
  claim if old @report is none and old @days.size < 6 {
    @days.size == old @days.size + 1
      and @days[..old @days.size] == old @days
      and @days[old @days.size].plan == plan
  } else {
    identical(self, old self)
  }

  claim history.keeps_the_past(old self, self)

  if not @can_trap() { return }
  @days.push(@town.trap(plan))
  @busy_squares = @town.busiest_squares()
  @town.pass_night()
}

// The first report stands, since filing it reveals the answer.
pub fn Census.file(edit self, report: Report) {
  claim identical(self, Census { ..old self, report: (old @report) else report })

  if @report is none { @report = report }
}

pub fn Census.points(self) -> Int? {
  claim never panics

  claim (result is none) == (@report is none)
  claim if (@report, result) is (some(report), some(points)) {
    (points > 0) == (report.low <= town.population(@town.number) <= report.high)
      and points == scoring.points_due(report, town.population(@town.number))
  }

  scoring.score(try @report, @town.birds.size)
}

// Of two games in one town, however each was played, the one with the narrower report is shown more
// points exactly when that report is right.
pub proof fn narrow_game_wins_only_when_right(
  first: Census,
  second: Census,
  narrow: Report,
  wide: Report,
) {
  require first.town.number == second.town.number
  require first.report == narrow and second.report == wide
  require narrow.high - narrow.low < wide.high - wide.low
  claim (first.points(), second.points()) is (some(for_narrow), some(for_wide))
    and (for_narrow > for_wide) == (narrow.low <= first.town.birds.size <= narrow.high)

  scoring.narrow_wins_only_when_right(narrow, wide, first.town.birds.size)
}

// The textbook gives a number exactly when some bird has really been caught on two days.
pub proof fn estimate_needs_a_second_catch(game: Census) {
  claim (estimates.estimate(game.days, :textbook) is not none) == any later, day in game.days {
    any capture in day.captures {
      any earlier in 0..later { game.days[earlier].has_caught(capture.bird) }
    }
  }
}

// The textbook and the spotters each get the points of their own range, and none without one.
pub fn Census.points_of(self, source: Source) -> Int? {
  claim match estimates.estimate(@days, source) {
    none => result is none
    some(range) => result is some(points) and @is_due(range, points)
  }

  range = try estimates.estimate(@days, source)
  scoring.score(Report.nearest(range.low, range.high), @town.birds.size)
}

// Whether a range would have earned these points, if it had been cut to fit the form and filed.
spec fn Census.is_due(self, range: Estimate, points: Int) -> Bool {
  truth = town.population(@town.number)
  if range.low <= truth <= range.high {
    points
      == scoring.points_due(Report { low: max(range.low, 1), high: min(range.high, 500) }, truth)
  } else {
    points == 0
  }
}
