// The last scene, in which every bird in town comes down to be counted.
import ../rules/census { Census }
import ../rules/estimates
import ../rules/roll_call { Sorting, group_of }
import ./brush { Pen, block }
import ./figure { progress }
import ./formation { Formation }
import ./geometry { Point, Shape, jitter }
import ./pigeon
import ./ruler

// The last bird lands after this many seconds, however many there are.
pub const duration = 6.0
const flight_time = 1.2

// They land more and more slowly, which draws out the finish.
fn landing_time(position: Int, count: Int) -> F64 {
  still_to_come = F64(count - 1 - position) / F64(count)
  duration - (duration - flight_time) * still_to_come.pow(0.6)
}

pub fn layout_for(game: Census, shape: Shape) -> Formation {
  // No bird, and no part of the player's range, is off the end of the ruler.
  claim game.town.birds.size <= result.ruler_end
  claim if game.report is some(report) { report.high <= result.ruler_end }

  guess = estimates.estimate(game.days, :textbook)?.best else 0
  spotted = estimates.estimate(game.days, :spotters)
  numbers = [game.town.birds.size, game.report?.high else 0, guess, spotted?.best else 0]
  Formation(shape, numbers, has_spotters_bar: spotted is not none)
}

pub fn paint(pen: Pen, shape: Shape, game: Census, sorting: Sorting, seconds: F64) {
  report = game.report else return
  birds = game.town.birds
  layout = layout_for(game, shape)
  figures = layout.figures(birds, sorting, seconds)

  ruler.paint_report(pen, layout, report)
  var landed = 0
  for position, bird in figures {
    if seconds < landing_time(position, birds.size) { break }
    tile = layout.tile(position)
    color = group_of(birds[bird.id], sorting).color
    block(
      pen,
      color,
      tile.x,
      tile.y,
      layout.column_width() - 1.0,
      layout.row_height() - 1.0,
      rounding: 3,
    )
    landed += 1
  }

  ruler.paint(pen, layout)
  for position, bird in figures {
    done = 1.0 - progress(landing_time(position, birds.size), seconds, flight_time)
    sky = Point { x: shape.width * jitter(bird.id, 11), y: -40 }
    if done > 0.0 { pigeon.paint(pen, bird.arriving(sky, done, seconds)) }
  }

  ruler.paint_textbook(pen, layout, estimates.estimate(game.days, :textbook))
  if estimates.estimate(game.days, :spotters) is some(found) {
    ruler.paint_spotters(pen, layout, found)
  }

  ruler.paint_count(pen, layout, landed)
}
