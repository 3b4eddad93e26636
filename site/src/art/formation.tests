import ../rules/town { Town, TownNumber }

test "every bird has a place of its own on the parade ground" (
  number: TownNumber,
  shape: Shape,
  guess: u16,
  has_spotters_bar: Bool,
) {
  birds = Town(number).birds
  formation = Formation(shape, [birds.size, guess], has_spotters_bar: has_spotters_bar)
  places = formation.figures(birds, :temper, 0).map(bird => bird.place)
  expect Set.of(places.map(place => (place.x.to_int_clamped(), place.y.to_int_clamped()))).size
    == birds.size
  expect places.all(
    place => margin < place.x < shape.width - 10.0 and top < place.y < formation.bottom()
  )
}

test "two hundred birds reach the ruler's 200" (shape: Shape) {
  formation = Formation(shape, [200, 390])
  expect formation.x_of(200) == shape.width / 2.0
  expect (formation.tile(199).x + formation.column_width()).is_near(shape.width / 2.0, 0.001)
}

test "the ruler leaves room for two bars or three, and the last one's label is in the picture" {
  (shape, last_bar, room) = each(
    (Shape.wide, Bar.textbook, 165.0),
    (Shape.wide, Bar.spotters, 221.0),
    (Shape.tall, Bar.textbook, 215.0),
    (Shape.tall, Bar.spotters, 294.0),
  )
  formation = Formation(shape, [400], has_spotters_bar: last_bar == :spotters)
  expect shape.height - formation.bottom() == room
  expect formation.y_of(last_bar) + (label_drop + 1.0) * formation.letter_size() < shape.height
}
