import ../rules/town { Town, TownNumber }

test "every bird has a place of its own on the parade ground" (
  number: TownNumber,
  shape: Shape,
  guess: u16,
  has_spotters_bar: Bool,
) {
  birds = Town(number).birds
  formation = Formation(shape, [birds.size, guess], has_spotters_bar: has_spotters_bar)
  places = formation.figures(birds, :temper, 0).map(bird => bird.place)
  expect Set.of(places.map(place => (place.x.to_int_clamped(), place.y.to_int_clamped()))).size
    == birds.size
  expect places.all(
    place => margin < place.x < shape.width - 10.0 and top < place.y < formation.bottom()
  )
}

test "two hundred birds reach the ruler's 200" (shape: Shape) {
  formation = Formation(shape, [200, 390])
  expect formation.x_of(200) == shape.width / 2.0
  expect (formation.tile(199).x + formation.column_width()).is_near(shape.width / 2.0, 0.001)
}
