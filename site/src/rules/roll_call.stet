// How the birds are put in order for the parade.
import fields
import ./birds { Bird }

pub table Sorting | title: Str {
  catches         | "By catches"
  temper          | "By temper"
}

pub table Group | sorting: Sorting | title: Str      | color: Literal {
  often         | :catches         | "Three or more" | "#f2a263"
  twice         | :catches         | "Caught twice"  | "#f7c877"
  once          | :catches         | "Caught once"   | "#f9e6a8"
  uncaught      | :catches         | "Never caught"  | "#cfdde3"
  greedy        | :temper          | "Greedy"        | "#f5a493"
  ordinary      | :temper          | "Ordinary"      | "#dfe8c2"
  wary          | :temper          | "Wary"          | "#c3bdf0"
}

pub fn group_of(bird: Bird, sorting: Sorting) -> Group {
  match (sorting, bird.bands.size, bird.temper) {
    (:catches, 0, _) => :uncaught
    (:catches, 1, _) => :once
    (:catches, 2, _) => :twice
    (:catches, _, _) => :often
    (:temper, _, :greedy) => :greedy
    (:temper, _, :ordinary) => :ordinary
    (:temper, _, :wary) => :wary
  }
}

// The birds' ids, group by group.
pub fn line_up(birds: [Bird], sorting: Sorting) -> List<Int> {
  // Every bird lines up, and none does so twice.
  claim is_permutation(result, range_list(0, birds.size))

  var ids = List<Int>()
  for id in 0..birds.size { ids.push(id) }
  ids.sorted_by(id => (Int(group_of(birds[id], sorting)), -birds[id].bands.size))
}

pub data Headcount { group: Group, birds: Int, banded: Int, recaptures: Int }
pub Headcount is fields.Fields

pub fn headcounts(birds: [Bird], sorting: Sorting) -> List<Headcount> {
  Group.all.filter(group => group.sorting == sorting).map(group => headcount(birds, group))
}

pub fn headcount(birds: [Bird], group: Group) -> Headcount {
  members = birds.filter(bird => group_of(bird, group.sorting) == group)
  banded = members.count(bird => not bird.bands.is_empty())
  Headcount {
    group,
    birds: members.size,
    banded,
    recaptures: members.sum(bird => bird.bands.size) - banded,
  }
}
