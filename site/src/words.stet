// Names and phrases that several parts of the page share.
import ./rules/town { TownNumber }

pub const weekdays: List<Text> = [
  "Monday", "Tuesday", "Wednesday", "Thursday", "Friday", "Saturday",
]

const town_prefixes = ["Great", "Little", "Nether", "Upper", "Much", "Old", "Chipping"]

const town_stems = [
  "Coo", "Crumb", "Peck", "Dove", "Flap", "Strut", "Squab", "Roost", "Ledge", "Perch", "Crust",
]

const town_endings = ["bury", "wick", "ford", "minster", "field"]

pub fn town_name(number: TownNumber) -> Text {
  prefix = town_prefixes[number % town_prefixes.size]
  "{prefix} {town_stems[number % town_stems.size]}{town_endings[number % town_endings.size]}"
}

pub fn percent(part: Int, whole: Int) -> Text {
  require whole > 0

  "{(200 * part + whole) / (2 * whole)}%"
}

const bird_titles = [
  "Sir", "Dame", "Major", "Little", "Big", "Doctor", "Auntie", "Uncle", "Captain", "Lady", "Lord",
  "Old", "Young", "Judge", "Bishop", "Baron", "Madam", "Sergeant", "Cousin",
]

const bird_surnames = [
  "Crumb", "Bagel", "Waddle", "Biscuit", "Gutter", "Muffin", "Pickle", "Barley", "Scone", "Puddle",
  "Millet", "Cobble", "Pretzel", "Toast", "Bobbin", "Dumpling", "Soot", "Waffle", "Lentil", "Gravy",
  "Noodle", "Fry", "Kevin",
]

// The two lists' sizes have no common factor, so every pair is used before any is repeated.
pub fn bird_name(id: Int) -> Text {
  "{bird_titles[id % bird_titles.size]} {bird_surnames[id % bird_surnames.size]}"
}
