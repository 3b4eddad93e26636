// How to paint a pigeon.
import browser
import ../rules/birds { Band, Plumage }
import ./brush { Pen, at, block, dot, fill, ink, line, oval }
import ./figure { Figure }

data Feathers { body: Str, wing: Str, neck: Str, bars: Str }

table feathers_of(plumage: Plumage) -> Feathers {
  :slate    => Feathers { body: "#7d8aa6", wing: "#b4bed1", neck: "#43968a", bars: "#434c66" }
  :charcoal => Feathers { body: "#4d5367", wing: "#757d94", neck: "#85629e", bars: "#2d3142" }
  :ginger   => Feathers { body: "#a8765b", wing: "#dcbba1", neck: "#a75f78", bars: "#744a38" }
  :white    => Feathers { body: "#ffffff", wing: "#d3d8e3", neck: "#a9cfc8", bars: "#8a92a8" }
}

pub fn paint(pen: Pen, bird: Figure) {
  feathers = feathers_of(bird.plumage)
  at(pen, bird.place, bird.size, () => {
    if bird.faces_left { pen.scale(-1, 1) }
    match bird.pose {
      :standing(peck) => paint_standing(pen, feathers, bird.bands, peck)
      :flying(flap) => paint_flying(pen, feathers, flap)
    }
  })
}

fn paint_standing(pen: Pen, feathers: Feathers, bands: [Band], peck: F64) {
  line(pen, "#c9807a", 1.4, "M-3.5 -12v12m-2 0h5M3.5 -12v12m-2 0h5.5")

  // The bands go on alternate legs, from the foot up.
  for i, band in bands {
    left = if i % 2 == 0 { 0.7 } else { -6.3 }
    block(pen, band.color, left, -4.2 - 3.3 * F64(i / 2), 5.6, 3.1, rounding: 1)
  }

  // The body tips forward at the hips to peck.
  pen.translate(0, -14)
  pen.rotate(peck * 1.25)
  paint_body(pen, feathers)
  fill(pen, feathers.wing, "M6 -7c-3 -7 -12 -3 -21 5c9 3 22 4 21 -5z")
  line(pen, feathers.bars, 1.3, "M-4 -7q1.5 3 0 6M-8 -5q1 2 0 3.6")
}

fn paint_flying(pen: Pen, feathers: Feathers, flap: F64) {
  pen.translate(0, -14)
  tip = -8.0 - 25.0 * flap
  fill(pen, feathers.bars, "M10 -6Q16 {tip} 2 {tip}L-3 -6z")
  pen.rotate(0.55)
  paint_body(pen, feathers)
  pen.rotate(-0.55)
  fill(pen, feathers.wing, "M9 -6Q9 {tip} -11 {tip}L-6 -6z")
}

fn paint_body(pen: Pen, feathers: Feathers) {
  fill(pen, feathers.bars, "M-9 -5l-12 4l1 4l13 -2zM12 -20.5l5 2.2l-5 1z")
  fill(pen, feathers.body, "M3.5 -19c0 8 -9 7 -19 18c7 4 27 8 28 -7c0 -4 -1 -7 -1 -11z")
  fill(pen, feathers.neck, "M3 -16h8.7l0.7 5.5q-6 2.5 -11.4 -2.5z")
  dot(pen, feathers.body, 8, -19.5, 4.8)
  dot(pen, "#ffb347", 9.5, -20.5, 1.8)
  dot(pen, ink, 9.7, -20.5, 0.95)
}

// A patch of color for a bird to stand on.
pub fn paint_spot(pen: Pen, bird: Figure, color: Str) {
  oval(pen, color, bird.place.x, bird.place.y + bird.size, 13.0 * bird.size, 3.5 * bird.size)
}
