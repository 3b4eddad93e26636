// What's kept between visits. A town's luck comes from its number, so only the player's choices
// have to be saved, and the answer never is.
import json { Json }
import ./catches { Plan, spotter_count }
import ./census { Census, week_length }
import ./history
import ./listing { Count, Standing }
import ./scoring { Report }
import ./town { TownNumber }

part settling

data Diary { plans: List<Plan> = [], report: Report? = none }

// The plans that are played. A save that was edited by hand may have more.
fn Diary.week(self) -> [Plan] { @plans[..min(@plans.size, week_length)] }

pub type Archive {
  pub readonly latest: TownNumber? = none,
  diaries: Map<TownNumber, Diary> = Map(),
}
  // No count uses more than six spotters, whichever tabs its days came from.
  claim every _, diary in @diaries { diary.plans.sum(plan => plan.watched.size) <= 6 }

  // No spotter goes out before some bird has a band.
  claim every number, diary in @diaries { bands_came_first(number, diary.plans) }

  // No method, even one that's added later, loses or rewrites a saved day, and a count that has
  // been reported on is closed for good.
  claim every method {
    every number: TownNumber { carries_on((old self).diary(number), @diary(number)) }
  }

// This runs on each town of a save that's read, so it plays no more days than it has to.
fn bands_came_first(number: TownNumber, plans: [Plan]) -> Bool {
  claim every i, plan in plans {
    if result and plan.watched.size > 0 and history.played(number, plans[..i]) is some(morning) {
      morning.has_bands()
    }
  }

  first_watch = plans.find_where(plan => not plan.watched.is_empty()) else return true

  // Birds keep their bands, so only the first watch has to be looked at.
  prove every i in first_watch..plans.size {
    if history.played(number, plans[..i]) is some(later) {
      history.played(number, plans[..first_watch]) is some(first)
        and (not first.has_bands() or later.has_bands())
    }
  }

  catches_a_bird(number, plans[..first_watch])
}

fn catches_a_bird(number: TownNumber, plans: [Plan]) -> Bool {
  claim if history.played(number, plans) is some(played) { result == played.has_bands() }

  var game = Census(number)
  for done, plan in plans {
    invariant identical(history.played(number, plans[..done]), some(game)) and not game.has_bands()

    game.run_day(plan)
    if game.has_bands() {
      proof history.later_plans_keep_the_past(number, plans, done + 1)
      return true
    }
  }

  false
}

spec fn carries_on(earlier: Diary, later: Diary) -> Bool {
  if earlier.report is not none { return identical(later, earlier) }
  history.starts_with(later.plans, earlier.plans)
}

// What's saved about a town, which is a blank diary if it has never been played.
spec fn Archive.diary(self, number: TownNumber) -> Diary { @diaries.get(number) else Diary {} }

// The same, for code, which shares nothing with the claims' `diary`.
fn Archive.diary_of(self, number: TownNumber) -> Diary { @diaries.get(number) else Diary {} }

pub Archive is Json

pub fn Archive.new() -> Archive {
  claim result.diaries.is_empty()

  Archive {}
}

pub fn Archive.replay(self, number: TownNumber) -> Census {
  // A save that made this panic would do so on every visit.
  claim never panics

  // The game has the saved report, and a day for each saved plan.
  spec saved = @diary(number)
  claim result.town.number == number and result.report == saved.report
  claim result.days.size == min(saved.plans.size, 6)
  claim every i, day in result.days { day.plan == saved.plans[i] }

  // So the game on show never has more than six spotters either.
  claim result.days.sum(day => day.plan.watched.size)
    == saved.plans[..result.days.size].sum(plan => plan.watched.size)
    <= 6

  // Its catches and birds are those that the player saw when they made those plans.
  claim history.played(number, saved.plans) is some(played)
    and result.days == played.days
    and result.town.birds == played.town.birds

  var game = Census(number)
  diary = @diaries.get(number) else return game
  for done, plan in diary.plans {
    invariant game.town.number == number and game.report is none
    invariant game.days.size == min(done, 6)
    invariant every i, day in game.days { day.plan == diary.plans[i] }
    invariant game.days.sum(day => day.plan.watched.size)
      == diary.plans[..min(done, 6)].sum(it => it.watched.size)
    invariant identical(history.played(number, diary.plans[..done]), some(game))

    game.run_day(plan)
  }

  if diary.report is some(report) { game.file(report) }
  game
}

// The page replays the whole game after each change, and that never alters what it has shown.
pub proof fn replay_keeps_the_past(earlier: Archive, later: Archive, number: TownNumber) {
  require carries_on(earlier.diary(number), later.diary(number))
  claim history.keeps_the_past(earlier.replay(number), later.replay(number))

  (before, after) = (earlier.diary(number).plans, later.diary(number).plans)
  history.later_plans_keep_the_past(number, after, before.size)
}

// Does nothing unless `day` is the town's next, which it won't be if another tab has played it,
// and the saved count has the spotters to send.
pub fn Archive.add_plan(edit self, number: TownNumber, day: Int, plan: Plan) {
  claim never panics

  spec before = (old self).diary(number)
  spec has_spotters =
    plan.watched.is_empty() or (old self).replay(number).can_send(plan.watched.size)
  claim @diary(number).plans
    == if before.report is none and day == before.plans.size and day < 6 and has_spotters {
      before.plans + [plan]
    } else {
      before.plans
    }

  claim @diary(number).report == before.report and @latest == number
  claim every other: TownNumber { other == number or @diary(other) == (old self).diary(other) }

  @latest = number
  edit diary = @diaries.get_or_insert(number, Diary {})
  if diary.report is not none or diary.plans.size != day or day >= week_length { return }

  // A day that broke a limit would make the whole save unreadable.
  plans = diary.plans + [plan]
  prove plans[..day] == before.plans and plans[day] == plan
  if plans.sum(each_plan => each_plan.watched.size) <= spotter_count
      and bands_came_first(number, plans) {
    diary.plans = plans
  }
}

pub fn Archive.add_report(edit self, number: TownNumber, report: Report) {
  claim never panics

  // A report that's in is never replaced.
  claim every other, diary in old @diaries { diary.report is none or @diaries.get(other) == diary }

  // The first one is saved as it was given, and nothing else changes.
  spec before = (old self).diary(number)
  claim @diary(number) == Diary { ..before, report: before.report else report }
  claim @latest == old @latest
  claim every other: TownNumber { other == number or @diary(other) == (old self).diary(other) }

  edit diary = @diaries.get_or_insert(number, Diary {})
  if diary.report is none { diary.report = report }
}

// The points for each town that has been reported on.
pub fn Archive.scores(self) -> List<Int> {
  claim never panics

  claim result == @diaries.entry_list()
    .flat_map((MapEntry { key: number, value: diary }) => earned(number, diary))

  // The points that a town's verdict shows are among them.
  claim every number, _ in @diaries {
    if @replay(number).points() is some(points) { result.has(points) }
  }

  var found = List<Int>()
  for number, diary in @diaries {
    if diary.report is some(report) { found.push(scoring.score(report, town.population(number))) }
  }

  found
}

spec fn earned(number: TownNumber, diary: Diary) -> [Int] {
  report = diary.report else return []
  [scoring.points_due(report, town.population(number))]
}

// Whether the town has a saved day or report.
pub fn Archive.has_count(self, number: TownNumber) -> Bool {
  claim result == (not @diary(number).plans.is_empty() or @diary(number).report is not none)

  @diaries.get(number) is some(diary) and not diary.is_blank()
}

// A plan that came for the wrong day can leave one of these.
fn Diary.is_blank(self) -> Bool { @plans.is_empty() and @report is none }

// The first town from `start` on, going round, that has no count and isn't on show.
pub fn Archive.new_town(self, on_show: TownNumber, start: TownNumber) -> TownNumber {
  claim never panics

  // It hasn't been played, so long as there's such a town, and it's another, if there's another.
  claim every number: TownNumber {
    if not @has_count(number) {
      not @has_count(result) and (number == on_show or result != on_show)
    }
  }

  // So any such town can come up.
  claim if start != on_show and not @has_count(start) { result == start }

  for number in start..=town.last_number {
    if number != on_show and not @has_count(number) { return number }
  }

  for number in 1..start {
    if number != on_show and not @has_count(number) { return number }
  }

  if @has_count(on_show) { start } else { on_show }
}

// The rows of "Your counts". `parading` is the town whose parade is still being counted, if any.
pub fn Archive.counts(self, parading: TownNumber?) -> List<Count> {
  claim never panics

  // Every saved count is there exactly once, and no other town is.
  claim every number: TownNumber {
    result.count(row => row.number == number) == if @has_count(number) { 1 } else { 0 }
  }

  // A row agrees with the game that it leads to, and has the answer just when the verdict does.
  claim every row in result {
    describes(row.standing, @replay(row.number), row.number == parading)
  }

  claim every i in 1..result.size { listing.comes_before(result[i - 1], result[i]) }

  var rows = List<Count>()
  for number, diary in @diaries {
    if diary.is_blank() { continue }
    rows.push(Count { number, standing: standing(number, diary, number == parading) })
  }

  rows.sort_by(row => row.sort_key())
  rows
}

fn standing(number: TownNumber, diary: Diary, is_parading: Bool) -> Standing {
  report = diary.report else return :unfinished(diary.week().size)
  if is_parading { return :in_parade(report) }
  birds = town.population(number)
  :judged(report, birds, scoring.score(report, birds))
}

spec fn describes(shown: Standing, game: Census, is_parading: Bool) -> Bool {
  match shown {
    :unfinished(days) => game.report is none and days == game.days.size
    :in_parade(report) => is_parading and game.report == report
    :judged(report, birds, points) => not is_parading
      and game.report == report
      and birds == game.town.birds.size
      and game.points() == points
  }
}
