// Where the birds in the town are, at each moment of a morning or an evening.
import ../rules/catches { Day, Encounter }
import ../rules/squares { Square }
import ./figure { Figure, flapping, idling, progress }
import ./geometry { Point, Shape, jitter }

// These are seconds into the evening. Every bird has landed by the time that the cages drop.
pub const drop_time = 1.7
const banding_time = 2.3

// The birds that were caught or seen, square by square, with the banded ones at the front.
fn gathered(day: Day, shape: Shape) -> List<Figure> {
  Square.all.flat_map(square => {
    arrange(day.met_in(square).sorted_by(visitor => visitor.worn.size), shape.doorstep(square))
  })
}

// Stands the birds in rows, and shrinks them if that's what it takes to fit one cage.
fn arrange(visitors: [Encounter], doorstep: Point) -> List<Figure> {
  if visitors.is_empty() { return [] }

  rows = (F64(visitors.size) / 3.2).sqrt().round().to_int_clamped(low: 1)
  columns = visitors.size.ceil_div(rows)
  gap = min(42.0, 186.0 / F64(columns))
  row_gap = 66.0 / F64(rows)
  List.filled_by(visitors.size, i => {
    visitor = visitors[i]
    row = i / columns
    in_row = min(columns, visitors.size - row * columns)
    x = (F64(i % columns) - F64(in_row - 1) / 2.0) * gap
    y = 83.0 - F64(rows - 1 - row) * row_gap - 3.0 * jitter(visitor.bird, 7)
    Figure {
      id: visitor.bird,
      place: doorstep.moved(x, y),
      size: min(1.2, gap / 31.0),
      plumage: visitor.plumage,
      bands: visitor.worn,
      came_banded: visitor.had_band(),
      faces_left: row % 2 == 1,
    }
  })
}

// Somewhere above the top of the picture, which a bird comes from and goes back to.
fn hideout(bird: Figure) -> Point {
  Point { x: bird.place.x + 900.0 * (jitter(bird.id, 8) - 0.5), y: -40 }
}

pub fn arriving(day: Day, shape: Shape, seconds: F64) -> List<Figure> {
  gathered(day, shape).map(bird => {
    var landed = Figure { ..bird, pose: idling(bird.id, seconds) }
    if seconds >= banding_time and day.has_caught(bird.id) { landed.bands.push(day.plan.band) }
    landed.arriving(hideout(bird), progress(seconds, 0.6 * jitter(bird.id, 9), 1), seconds)
  })
}

pub fn leaving(day: Day, shape: Shape, seconds: F64) -> List<Figure> {
  var flying = List<Figure>()
  for bird in gathered(day, shape) {
    gone = progress(seconds, 0, 0.9 + 0.8 * jitter(bird.id, 9))
    if gone >= 1.0 { continue }
    backward = bird.arriving(hideout(bird), 1.0 - gone, seconds)
    bands = if day.has_caught(bird.id) { bird.bands + [day.plan.band] } else { bird.bands }
    flying.push(Figure { ..backward, bands, faces_left: not backward.faces_left })
  }

  flying
}

// Three birds circle each busy square, however many live there, so they give away no number.
pub fn circling(square: Square, shape: Shape, seconds: F64) -> List<Figure> {
  List.filled_by(3, i => {
    angle = 0.7 * seconds + 2.1 * F64(i) + F64(Int(square))
    Figure {
      id: i,
      place: shape.doorstep(square).moved(76.0 * angle.cos(), 16.0 * angle.sin() - 46.0),
      size: 0.95 + 0.15 * angle.sin(),
      plumage: if i == 0 { :charcoal } else { :slate },
      faces_left: angle.sin() > 0.0,
      pose: flapping(2 * i, 0.6 * seconds),
    }
  })
}
