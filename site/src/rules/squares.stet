// The town's twelve squares, which lie in a grid.

pub const columns = 4
pub const rows = 3

// They are listed in reading order.
pub table Square | title: Str {
  mill           | "Mill Lane"
  church         | "Church Yard"
  school         | "School Gate"
  observatory    | "Star Hill"
  bakery         | "Bakery Row"
  hall           | "Town Hall"
  statue         | "Old General"
  park           | "Bandstand"
  station        | "Station"
  market         | "Market"
  cinema         | "The Roxy"
  lighthouse     | "Quayside"
}

pub fn Square.column(self) -> Int { Int(self) % columns }
pub fn Square.row(self) -> Int { Int(self) / columns }

pub fn Square.is_beside(self, other: Square) -> Bool {
  (@column() - other.column()).abs() + (@row() - other.row()).abs() == 1
}

pub fn Square.neighbors(self) -> List<Square> { Square.all.filter(other => @is_beside(other)) }
