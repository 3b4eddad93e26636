// The moving parts of the town: its traps and its birds.
import browser
import ../rules/birds { Band }
import ../rules/catches { Day }
import ../rules/squares { Square }
import ./brush { Pen, at, block, fill, line, oval, timber }
import ./crowd
import ./figure { progress }
import ./geometry { Shape, jitter }
import ./pigeon
import ./spotter

pub fn paint_set_traps(pen: Pen, shape: Shape, baited: [Square], band: Band) {
  for square in baited {
    at(pen, shape.doorstep(square), 1, () => {
      paint_seed(pen)
      line(pen, timber, 4, "M52 80l-5 -42")
      line(pen, timber, 1, "M51 72q20 18 52 8")
      pen.translate(-56, 80)
      pen.rotate(-0.38)
      paint_cage(pen, 114, 44, band)
    })
  }
}

pub fn paint_posted_spotters(pen: Pen, shape: Shape, watched: [Square]) {
  for square in watched { spotter.paint(pen, shape.doorstep(square).moved(0, 80)) }
}

pub fn paint_morning_birds(
  pen: Pen,
  shape: Shape,
  busy_squares: [Square],
  days: [Day],
  seconds: F64,
) {
  for square in busy_squares {
    for bird in crowd.circling(square, shape, seconds) { pigeon.paint(pen, bird) }
  }

  yesterday = days.last() else return
  for bird in crowd.leaving(yesterday, shape, seconds) { pigeon.paint(pen, bird) }
}

pub fn paint_evening(pen: Pen, shape: Shape, day: Day, seconds: F64) {
  // Each square once, in reading order. A save that was edited by hand may list one twice.
  caged = Square.all.filter(square => day.plan.baited.has(square))
  paint_dusk(pen, shape, caged + day.plan.watched, progress(seconds, 0, 1.5))

  // The cages go behind the birds, where their bars can't hide a band.
  fallen = progress(seconds, crowd.drop_time, 0.25)
  for square in caged {
    at(pen, shape.doorstep(square), 1, () => {
      pen.global_alpha = 1.0 - fallen
      paint_seed(pen)
      pen.global_alpha = fallen
      pen.translate(-105, 91.0 - 70.0 * (1.0 - fallen * fallen))
      paint_cage(pen, 210, 88, day.plan.band)
    })
  }

  // A spotter stands back, and leaves the paving to the birds.
  for square in day.plan.watched { spotter.paint(pen, shape.doorstep(square).moved(-88, 12)) }

  for bird in crowd.arriving(day, shape, seconds) {
    if bird.came_banded and bird.pose is :standing(_) { pigeon.paint_spot(pen, bird, brush.gold) }
    pigeon.paint(pen, bird)
  }
}

// Darkens all of the town but the squares that were baited or watched.
fn paint_dusk(pen: Pen, shape: Shape, lit: [Square], depth: F64) {
  block(pen, "rgb(26 32 96 / {0.6 * depth})", 0, 0, shape.width, shape.height)
  for square in lit {
    at(pen, shape.doorstep(square), 1, () => {
      pen.global_composite_operation = :destination_out
      lamplight = pen.create_radial_gradient(0, 20, 100, 0, 20, 165)
      lamplight.add_color_stop(0, "black")
      lamplight.add_color_stop(1, "transparent")
      pen.fill_style = lamplight
      pen.fill_rect(-165, -145, 330, 330)
    })
  }
}

fn paint_seed(pen: Pen) {
  for i in 0..70 {
    reach = jitter(i, 10).sqrt()
    angle = F64(i) * 2.4
    color = if i % 2 == 0 { "#d9962b" } else { "#a8702a" }
    oval(pen, color, 40.0 * reach * angle.cos(), 76.0 + 9.0 * reach * angle.sin(), 2, 1.4)
  }
}

// The origin is the cage's bottom left corner. It flies a pennant in the day's color.
fn paint_cage(pen: Pen, width: F64, height: F64, band: Band) {
  frame = "M0 0V{10.0 - height}q0 -10 10 -10H{width - 10.0}q10 0 10 10V0z"
  fill(pen, "rgb(255 226 150 / 0.4)", frame)
  for bar in 1..12 {
    line(pen, "rgb(124 82 56 / 0.35)", 1.2, "M{width * F64(bar) / 12.0} 0v{-height}")
  }

  line(pen, timber, 3, frame)
  fill(pen, band.color, "M14 {-height - 26.0}l26 9l-26 9z")
  line(pen, timber, 2, "M14 {-height}v-27")
}
