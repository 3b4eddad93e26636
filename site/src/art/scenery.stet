// The parts of the town that never move.
import browser
import ../rules/birds { Band }
import ../rules/squares { Square }
import ./brush { Pen, at, block, brick, dot, fill, grass, oval, paper, slate, timber }
import ./geometry { Point, Shape, jitter }
import ./landmarks

const horizon = 104.0
const street = "#b9b5ad"
const walls = ["#e9b872", "#9dbbd0", "#e7a48b", "#f4e3bf", "#b9a7cf"]

pub fn paint_town(pen: Pen, shape: Shape) {
  paint_sky(pen, shape, horizon)
  block(pen, street, 0, horizon, shape.width, shape.height - horizon)
  for square in Square.all {
    at(pen, shape.doorstep(square), 1, () => paint_square(pen, square))
  }
}

pub fn paint_parade_ground(pen: Pen, shape: Shape) {
  paint_sky(pen, shape, 140)
  block(pen, "#f1e7d0", 0, 140, shape.width, shape.height - 140.0)
  block(pen, grass, 0, 132, shape.width, 26)
  for i, square in Square.all {
    place = Point { x: shape.width * (F64(i) + 0.5) / F64(Square.all.size), y: 144 }
    at(pen, place, shape.width / 1450.0, () => landmarks.paint(pen, square))
  }

  for swag in 0..4 {
    at(pen, Point { x: 240.0 * F64(swag), y: 2 }, 1, () => paint_bunting(pen))
  }
}

fn paint_bunting(pen: Pen) {
  brush.line(pen, slate, 1.5, "M0 0q120 56 240 0")
  for i in 0..12 {
    along = (F64(i) + 0.5) / 12.0
    color = Band.all[i % Band.all.size].color
    fill(pen, color, "M{240.0 * along - 7.0} {112.0 * along * (1.0 - along)}h14l-7 17z")
  }
}

fn paint_sky(pen: Pen, shape: Shape, bottom: F64) {
  sky = pen.create_linear_gradient(0, 0, 0, bottom)
  sky.add_color_stop(0, "#9fd0e3")
  sky.add_color_stop(1, "#e9f2e4")
  pen.fill_style = sky
  pen.fill_rect(0, 0, shape.width, bottom)

  for i in 0..5 {
    cloud = Point { x: 10.0 + 232.0 * F64(i), y: 24.0 + 24.0 * jitter(i, 1) }
    block(pen, paper, cloud.x - 38.0, cloud.y, 76, 15, rounding: 8)
    dot(pen, paper, cloud.x - 9.0, cloud.y, 14)
    dot(pen, paper, cloud.x + 12.0, cloud.y + 2.0, 10)
  }

  for i in 0..5 {
    oval(pen, "#b5d3b0", 250.0 * F64(i), bottom, 170, 26.0 + 18.0 * jitter(i, 2))
  }
}

fn paint_square(pen: Pen, square: Square) {
  block(pen, "#9d988f", -110, -44, 220, 151, rounding: 14)
  block(
    pen,
    if square == :lighthouse { "#79b4cf" } else { grass },
    -110,
    -48,
    220,
    80,
    rounding: 14,
  )
  block(pen, "#ecdfc4", -110, 0, 220, 40)
  block(pen, "#ecdfc4", -110, 0, 220, 103, rounding: 14)
  paint_cobbles(pen, square)
  block(pen, "rgb(60 50 40 / 0.12)", -110, 0, 220, 5)
  paint_flanks(pen, square)
  landmarks.paint(pen, square)
}

fn paint_cobbles(pen: Pen, square: Square) {
  for row in 0..9 {
    for column in 0..12 {
      if jitter(row * 12 + column, Int(square)) > 0.3 { continue }
      x = -104.0 + 17.0 * F64(column) + 7.0 * F64(row % 2)
      block(pen, "#e0d0b0", x, 9.0 + 10.0 * F64(row), 14, 7, rounding: 3)
    }
  }
}

// Whatever stands on either side of the landmark.
fn paint_flanks(pen: Pen, square: Square) {
  for side, x in [-83.0, 83.0] {
    variety = 2 * Int(square) + side
    at(pen, Point { x, y: 0 }, 1, () => match square {
      :lighthouse => {}
      :mill | :observatory | :park => paint_tree(pen, variety)
      else => if variety % 5 == 3 { paint_tree(pen, variety) } else { paint_house(pen, variety) }
    })
  }
}

fn paint_house(pen: Pen, variety: Int) {
  height = 42.0 + 14.0 * jitter(variety, 3)
  block(pen, timber, 8, -height - 19.0, 6, 16)
  block(pen, walls[variety * 7 / 3 % walls.size], -20, -height, 40, height)
  fill(pen, if variety % 3 == 0 { slate } else { brick }, "M-24 {1.0 - height}l24 -20l24 20z")
  for x in [-13.0, 4.0] { block(pen, slate, x, 7.0 - height, 9, 11) }
  block(pen, slate, -13, -18, 9, 11)
  block(pen, timber, 3, -18, 11, 18)
}

fn paint_tree(pen: Pen, variety: Int) {
  crown = -38.0 - 12.0 * jitter(variety, 4)
  block(pen, timber, -3, crown, 6, -crown)
  dot(pen, "#4f8a55", -10, crown + 8.0, 14)
  dot(pen, "#4f8a55", 10, crown + 7.0, 15)
  dot(pen, "#66a260", -1, crown - 6.0, 18)
  dot(pen, "#82b872", -6, crown - 11.0, 8)
}
