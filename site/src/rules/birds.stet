// What a pigeon is, and how it feels about traps.

pub table Band | title: Str | color: Literal {
  red          | "Red"      | "#e23b32"
  yellow       | "Yellow"   | "#ffc916"
  blue         | "Blue"     | "#1f74e8"
  green        | "Green"    | "#17a25c"
  pink         | "Pink"     | "#ff8cc8"
  violet       | "Violet"   | "#6f32c2"
}

pub type Plumage = slate | charcoal | ginger | white
pub type Temper = greedy | ordinary | wary

// The bands are in the order that they were put on, one for each time that the bird was caught.
pub data Bird { flock: Size, temper: Temper, plumage: Plumage, bands: List<Band> = [] }

// The chance, in percent, that a bird which has found a trap walks into it. Being caught teaches a
// greedy bird that the seed is free, and a wary one that it isn't.
pub table entry_percent(temper: Temper, was_caught_before: Bool) -> Int {
  :greedy   | false => 65
  :greedy   | true  => 85
  :ordinary | _     => 50
  :wary     | false => 45
  :wary     | true  => 5
}
