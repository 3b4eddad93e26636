// The rows of "Your counts", and their order.
import ./scoring { Report }
import ./town { TownNumber }

// Only a count whose verdict is up has anywhere to put the answer.
pub type Standing =
  | unfinished(days: Size)
  | in_parade(report: Report)
  | judged(report: Report, birds: Size, points: Size)

pub data Count { number: TownNumber, standing: Standing }

// This goes by just what the rows show, so a row's place can't give anything away.
pub spec fn comes_before(first: Count, second: Count) -> Bool {
  is_lower = first.number <= second.number
  match (first.standing, second.standing) {
    (:unfinished(days), :unfinished(other)) => days > other or (days == other and is_lower)
    (:unfinished(_), _) => true
    (_, :unfinished(_)) => false
    (:in_parade(_), :in_parade(_)) => is_lower
    (:in_parade(_), _) => true
    (_, :in_parade(_)) => false
    (:judged(_, _, points), :judged(_, _, other)) =>
      points > other or (points == other and is_lower)
  }
}

pub fn Count.sort_key(self) -> (Int, Int, Int) {
  match @standing {
    :unfinished(days) => (0, -days, @number)
    :in_parade(_) => (1, 0, @number)
    :judged(_, _, points) => (2, -points, @number)
  }
}
