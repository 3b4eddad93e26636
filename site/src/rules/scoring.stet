// What the council makes of a report.

pub const largest_answer = 500
pub const top_score = 1000

pub type Answer = Int where 1 <= it <= largest_answer, "Give a whole number from 1 to 500."

// The player's range, which includes both of its ends.
pub data Report { low: Answer, high: Answer } where low <= high

pub fn Report.width(self) -> Int { @high - @low }

// This is none if an end is missing, or they're the wrong way round.
pub fn Report.between(first: Answer?, last: Answer?) -> Report? {
  claim match (first, last) {
    (some(low), some(high)) if low <= high => result == Report { low, high }
    else => result is none
  }

  (low, high) = (try first, try last)
  if low <= high { Report { low, high } } else { none }
}

// The report that comes nearest to a range that may not fit on the council's form.
pub fn Report.nearest(low: Int, high: Int) -> Report {
  // Of the numbers on the form, it has just those that the range had, if there were any.
  claim if low <= high and low <= 500 and high >= 1 {
    result.low == max(low, 1) and result.high == min(high, 500)
  }

  // So cutting a range never turns a miss into a hit, or a hit into a miss.
  claim if low <= high {
    every truth in 2..500 {
      (result.low <= truth <= result.high) == (low <= truth <= high)
    }
  }

  first = low.clamp(1, largest_answer)
  Report { low: first, high: high.clamp(first, largest_answer) }
}

// What a report earns if it's right. Every number that it rules out is worth a point, and a bonus
// of up to 500 more rises steeply as the range closes in.
pub fn Report.stake(self) -> Int {
  // What the form promises is what a right report is paid.
  claim every truth in @low..=@high { result == points_due(self, truth) }

  precision = largest_answer - @width()
  precision + precision * precision * precision / (largest_answer * largest_answer)
}

// README.md's formula. It shares nothing with the code, so that one slip can't change both.
pub spec fn points_due(report: Report, truth: Int) -> Int {
  p = 500 - (report.high - report.low)
  if report.low <= truth <= report.high { p + p * p * p / 250_000 } else { 0 }
}

pub fn score(report: Report, truth: Int) -> Int {
  claim result == points_due(report, truth)
  claim if report.low <= truth <= report.high { 1 <= result <= top_score } else { result == 0 }

  if report.low <= truth <= report.high { report.stake() } else { 0 }
}

// A narrower range scores more than a wider one exactly when it contains the truth.
pub proof fn narrow_wins_only_when_right(narrow: Report, wide: Report, truth: Int) {
  require narrow.high - narrow.low < wide.high - wide.low
  claim (score(narrow, truth) > score(wide, truth)) == (narrow.low <= truth <= narrow.high)

  cubes_rise(largest_answer - wide.width(), largest_answer - narrow.width())
}

proof fn cubes_rise(small: Int, large: Int) {
  require 0 <= small <= large
  claim small * small * small <= large * large * large
}

// Nobody who was right, however vaguely, loses to or ties with someone who was wrong.
pub proof fn right_beats_wrong(right: Report, wrong: Report, truth: Int) {
  require right.low <= truth <= right.high and not (wrong.low <= truth <= wrong.high)
  claim score(right, truth) > score(wrong, truth)
}

pub table rank(points: Int) -> Str {
  0         => "Reassigned to Parking"
  1..=399   => "Junior Seed Clerk"
  400..=649 => "Deputy Bird Counter"
  650..=799 => "Inspector of Pigeons"
  800..=899 => "Chief Inspector of Pigeons"
  else      => "Pigeon Counter Royal"
}
