// The player's scores, over all the towns that they've counted.
import ./archive { Archive, Diary }
import ./scoring
import ./town { TownNumber }

// The points for each town that has been reported on.
pub fn scores(saved: Archive) -> List<Int> {
  claim never panics

  claim result == saved.diaries.entry_list()
    .flat_map((MapEntry { key: number, value: diary }) => earned(number, diary))

  // The points that a town's verdict shows are among them.
  claim every number, _ in saved.diaries {
    if saved.replay(number).points() is some(points) { result.has(points) }
  }

  var found = List<Int>()
  for number, diary in saved.diaries {
    if diary.report is some(report) { found.push(scoring.score(report, town.population(number))) }
  }

  found
}

spec fn earned(number: TownNumber, diary: Diary) -> [Int] {
  report = diary.report else return []
  [scoring.points_due(report, town.population(number))]
}
