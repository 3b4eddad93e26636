// What's kept between visits. A town's luck comes from its number, so only the player's choices
// have to be saved, and the answer never is.
import json { Json }
import ./catches { Plan }
import ./census { Census, week_length }
import ./history
import ./scoring { Report }
import ./spotter_limits
import ./town { TownNumber }

part settling

// One town's count.
pub data Diary { plans: List<Plan> = [], report: Report? = none }

// The plans that are played. A save that was edited by hand may have more.
pub fn Diary.week(self) -> [Plan] { @plans[..min(@plans.size, week_length)] }

// A plan that came for the wrong day can leave one of these.
pub fn Diary.is_blank(self) -> Bool { @plans.is_empty() and @report is none }

pub type Archive {
  // The town where traps were last set.
  pub readonly latest: TownNumber? = none,
  pub readonly diaries: Map<TownNumber, Diary> = Map(),
}
  // No count uses more than six spotters, whichever tabs its days came from.
  claim every _, diary in @diaries { diary.plans.sum(plan => plan.watched.size) <= 6 }

  // No spotter goes out before some bird has a band.
  claim every number, diary in @diaries { spotter_limits.bands_came_first(number, diary.plans) }

  // No method, even one that's added later, loses or rewrites a saved day, and a count that has
  // been reported on is closed for good.
  claim every method {
    every number: TownNumber { carries_on((old self).diary(number), @diary(number)) }
  }

spec fn carries_on(earlier: Diary, later: Diary) -> Bool {
  if earlier.report is not none { return identical(later, earlier) }
  history.starts_with(later.plans, earlier.plans)
}

// What's saved about a town, which is a blank diary if it has never been played.
spec fn Archive.diary(self, number: TownNumber) -> Diary { @diaries.get(number) else Diary {} }

// The code's own way to look that up, so that one slip can't change it and its claims alike.
fn Archive.diary_of(self, number: TownNumber) -> Diary { @diaries.get(number) else Diary {} }

pub Archive is Json

pub fn Archive.new() -> Archive {
  claim result.diaries.is_empty()

  Archive {}
}

pub fn Archive.replay(self, number: TownNumber) -> Census {
  // A save that made this panic would do so on every visit.
  claim never panics

  // The game has the saved report, and a day for each saved plan.
  spec saved = @diary(number)
  claim result.town.number == number and result.report == saved.report
  claim result.days.size == min(saved.plans.size, 6)
  claim every i, day in result.days { day.plan == saved.plans[i] }

  // So the game on show never has more than six spotters either.
  claim result.days.sum(day => day.plan.watched.size)
    == saved.plans[..result.days.size].sum(plan => plan.watched.size)
    <= 6

  // Its catches and birds are those that the player saw when they made those plans.
  claim history.played(number, saved.plans) is some(played)
    and result.days == played.days
    and result.town.birds == played.town.birds

  var game = Census(number)
  diary = @diaries.get(number) else return game
  for done, plan in diary.plans {
    invariant game.town.number == number and game.report is none
    invariant game.days.size == min(done, 6)
    invariant every i, day in game.days { day.plan == diary.plans[i] }
    invariant game.days.sum(day => day.plan.watched.size)
      == diary.plans[..min(done, 6)].sum(it => it.watched.size)
    invariant identical(history.played(number, diary.plans[..done]), some(game))

    game.run_day(plan)
  }

  if diary.report is some(report) { game.file(report) }
  game
}

// The page replays the whole game after each change, and that never alters what it has shown.
pub proof fn replay_keeps_the_past(earlier: Archive, later: Archive, number: TownNumber) {
  require carries_on(earlier.diary(number), later.diary(number))
  claim history.keeps_the_past(earlier.replay(number), later.replay(number))

  (before, after) = (earlier.diary(number).plans, later.diary(number).plans)
  history.later_plans_keep_the_past(number, after, before.size)
}

// Does nothing unless `day` is the town's next, which it won't be if another tab has played it,
// and the saved count has the spotters to send.
pub fn Archive.add_plan(edit self, number: TownNumber, day: Int, plan: Plan) {
  claim never panics

  spec before = (old self).diary(number)
  spec has_spotters =
    plan.watched.is_empty() or (old self).replay(number).can_send(plan.watched.size)
  claim @diary(number).plans
    == if before.report is none and day == before.plans.size and day < 6 and has_spotters {
      before.plans + [plan]
    } else {
      before.plans
    }

  claim @diary(number).report == before.report and @latest == number
  claim every other: TownNumber { other == number or @diary(other) == (old self).diary(other) }

  @latest = number
  edit diary = @diaries.get_or_insert(number, Diary {})
  if diary.report is not none or diary.plans.size != day or day >= week_length { return }

  // A day that broke a limit would make the whole save unreadable.
  plans = diary.plans + [plan]
  prove plans[..day] == before.plans and plans[day] == plan
  if spotter_limits.allow(number, plans) { diary.plans = plans }
}

pub fn Archive.add_report(edit self, number: TownNumber, report: Report) {
  claim never panics

  // The first report is saved as it was given and is never replaced, and nothing else changes.
  spec before = (old self).diary(number)
  claim @diary(number) == Diary { ..before, report: before.report else report }
  claim @latest == old @latest
  claim every other: TownNumber { other == number or @diary(other) == (old self).diary(other) }

  edit diary = @diaries.get_or_insert(number, Diary {})
  if diary.report is none { diary.report = report }
}

// Whether the town has a saved day or report.
pub fn Archive.has_count(self, number: TownNumber) -> Bool {
  claim result == (not @diary(number).plans.is_empty() or @diary(number).report is not none)

  @diaries.get(number) is some(diary) and not diary.is_blank()
}
