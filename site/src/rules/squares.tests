expect Square.all.size == columns * rows

test "neighbors share a street, and the grid doesn't wrap around" {
  expect Square.mill.neighbors() == [:church, :bakery]
  expect Square.observatory.neighbors() == [:school, :park]
  expect Square.hall.neighbors() == [:church, :bakery, :statue, :market]
}
