// Whose count stands, when two tabs have played in one town.
part of archive

// What the player commits to. Days count from 0.
pub type Move = day(index: Int, plan: Plan) | report(Report)

// Makes a tab's move in the newest save, and returns whether it stands. `unsaved` has that tab's
// own counts, if its last save failed.
pub fn Archive.settle(edit self, number: TownNumber, move: Move, unsaved: Archive?) -> Bool {
  claim never panics

  // A move stands just when the game has it, even if another tab made the very same one first.
  claim result == match move {
    :day(index, plan) => @replay(number).days.get(index)?.plan == plan
    :report(report) => @replay(number).report == report
  }

  if unsaved is some(own) {
    @add_unsaved(own)

    // What follows from this tab's days mustn't be added to another's.
    if @diary_of(number).week() != own.diary_of(number).week() { return @has_move(number, move) }
  }

  match move {
    :day(index, plan) => @add_plan(number, index, plan)
    :report(report) => @add_report(number, report)
  }

  @has_move(number, move)
}

fn Archive.has_move(self, number: TownNumber, move: Move) -> Bool {
  diary = @diary_of(number)
  match move {
    :day(index, plan) => diary.week().get(index) == plan
    :report(report) => diary.report == report
  }
}

// Takes in what a tab couldn't save. `own` has that, and whatever the tab had heard of.
pub fn Archive.add_unsaved(edit self, own: Archive) {
  claim never panics

  // A town gets the tab's count if that goes on from the saved one, which otherwise stands.
  claim every number: TownNumber {
    @diary(number)
      == if carries_on((old self).diary(number), own.diary(number)) {
        own.diary(number)
      } else {
        (old self).diary(number)
      }
  }

  @latest = played_last(self, own)
  for number, diary in own.diaries {
    edit saved = @diaries.get_or_insert(number, Diary {})
    if saved.report is none and diary.has_days_of(saved) { saved = diary }
  }
}

// The town where traps were last set. If the tab already has the days of the save's latest town,
// its own came after them.
fn played_last(saved: Archive, own: Archive) -> TownNumber? {
  number = saved.latest else return own.latest
  if own.diary_of(number).has_days_of(saved.diary_of(number)) { own.latest } else { number }
}

fn Diary.has_days_of(self, other: Diary) -> Bool {
  other.plans.size <= @plans.size and @plans[..other.plans.size] == other.plans
}
