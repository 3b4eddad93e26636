// What's kept between visits. A town's luck comes from its number, so only the player's choices
// have to be saved, and the answer never is.
import json { Json }
import ./catches { Plan }
import ./census { Census, week_length }
import ./scoring { Report }
import ./town { TownNumber }

data Diary { plans: List<Plan> = [], report: Report? = none }

pub type Archive {
  pub readonly latest: TownNumber? = none,
  diaries: Map<TownNumber, Diary> = Map(),
}
  // Whatever changes an archive, no saved day is lost or rewritten, and a count that has been
  // reported on is closed for good.
  claim every method {
    every number, earlier in old @diaries {
      @diaries.get(number) is some(later) and carries_on(earlier, later)
    }
  }

spec fn carries_on(earlier: Diary, later: Diary) -> Bool {
  if earlier.report is not none { return identical(later, earlier) }
  earlier.plans.size <= later.plans.size and later.plans[..earlier.plans.size] == earlier.plans
}

// What's saved about a town, which is a blank diary if it has never been played.
spec fn Archive.diary(self, number: TownNumber) -> Diary { @diaries.get(number) else Diary {} }

pub Archive is Json

pub fn Archive.new() -> Archive {
  claim result.diaries.is_empty()

  Archive {}
}

pub fn Archive.replay(self, number: TownNumber) -> Census {
  claim result.town.number == number

  var game = Census(number)
  diary = @diaries.get(number) else return game
  for plan in diary.plans { game.run_day(plan) }
  if diary.report is some(report) { game.file(report) }
  game
}

// Does nothing unless `day` is the town's next, which it won't be if another tab has played it.
pub fn Archive.add_plan(edit self, number: TownNumber, day: Int, plan: Plan) {
  spec before = (old self).diary(number)
  claim @diary(number).plans
    == if before.report is none and day == before.plans.size and day < 6 {
      before.plans + [plan]
    } else {
      before.plans
    }

  claim @diary(number).report == before.report and @latest == number
  claim every other: TownNumber { other == number or @diary(other) == (old self).diary(other) }

  @latest = number
  edit diary = @diaries.get_or_insert(number, Diary {})
  if diary.report is none and diary.plans.size == day and day < week_length {
    diary.plans.push(plan)
  }
}

pub fn Archive.add_report(edit self, number: TownNumber, report: Report) {
  // A report that's in is never replaced.
  claim every other, diary in old @diaries { diary.report is none or @diaries.get(other) == diary }

  // The first one is saved as it was given, and nothing else changes.
  spec before = (old self).diary(number)
  claim @diary(number) == Diary { ..before, report: before.report else report }
  claim every other: TownNumber { other == number or @diary(other) == (old self).diary(other) }

  edit diary = @diaries.get_or_insert(number, Diary {})
  if diary.report is none { diary.report = report }
}

// The points for each town that has been reported on.
pub fn Archive.scores(self) -> List<Int> {
  var found = List<Int>()
  for number, diary in @diaries {
    if diary.report is some(report) { found.push(scoring.score(report, town.population(number))) }
  }

  found
}
