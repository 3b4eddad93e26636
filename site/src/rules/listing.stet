// The rows of "Your counts", and their order.
import ./archive { Archive, Diary }
import ./census { Census }
import ./scoring { Report }
import ./town { TownNumber }

// Only a count whose verdict is up has anywhere to put the answer.
pub type Standing =
  | unfinished(days: Size)
  | in_parade(report: Report)
  | judged(report: Report, birds: Size, points: Size)

pub data Count { number: TownNumber, standing: Standing }

// `parading` is the town whose parade is still being counted, if any.
pub fn counts(saved: Archive, parading: TownNumber?) -> List<Count> {
  claim never panics

  // Every saved count is there exactly once, and no other town is.
  claim every number: TownNumber {
    result.count(row => row.number == number) == if saved.has_count(number) { 1 } else { 0 }
  }

  // A row agrees with the game that it leads to, and has the answer just when the verdict does.
  claim every row in result {
    describes(row.standing, saved.replay(row.number), row.number == parading)
  }

  claim every i in 1..result.size { comes_before(result[i - 1], result[i]) }

  var rows = List<Count>()
  for number, diary in saved.diaries {
    if diary.is_blank() { continue }
    rows.push(Count { number, standing: standing(number, diary, number == parading) })
  }

  rows.sort_by(row => row.sort_key())
  rows
}

fn standing(number: TownNumber, diary: Diary, is_parading: Bool) -> Standing {
  report = diary.report else return :unfinished(diary.week().size)
  if is_parading { return :in_parade(report) }
  birds = town.population(number)
  :judged(report, birds, scoring.score(report, birds))
}

spec fn describes(shown: Standing, game: Census, is_parading: Bool) -> Bool {
  match shown {
    :unfinished(days) => game.report is none and days == game.days.size
    :in_parade(report) => is_parading and game.report == report
    :judged(report, birds, points) => not is_parading
      and game.report == report
      and birds == game.town.birds.size
      and game.points() == points
  }
}

// This goes by just what the rows show, so a row's place can't give anything away.
spec fn comes_before(first: Count, second: Count) -> Bool {
  is_lower = first.number <= second.number
  match (first.standing, second.standing) {
    (:unfinished(days), :unfinished(other)) => days > other or (days == other and is_lower)
    (:unfinished(_), _) => true
    (_, :unfinished(_)) => false
    (:in_parade(_), :in_parade(_)) => is_lower
    (:in_parade(_), _) => true
    (_, :in_parade(_)) => false
    (:judged(_, _, points), :judged(_, _, other)) =>
      points > other or (points == other and is_lower)
  }
}

fn Count.sort_key(self) -> (Int, Int, Int) {
  match @standing {
    :unfinished(days) => (0, -days, @number)
    :in_parade(_) => (1, 0, @number)
    :judged(_, _, points) => (2, -points, @number)
  }
}
