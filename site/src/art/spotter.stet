// How to paint a spotter.
import browser
import ./brush { Pen, at, block, dot, fill, ink, line, oval, timber }
import ./geometry { Point }

// The coat matches the sign of a square that's watched.
const coat = "#a5e6cf"
const skin = "#e8b48c"

// The spotter stands at `place`, looking right through binoculars, and is about 80 units tall.
pub fn paint(pen: Pen, place: Point) {
  at(pen, place, 1, () => {
    oval(pen, "rgb(60 50 40 / 0.2)", 0, 0, 17, 4)
    line(pen, ink, 5, "M-5 -22v20h2M5 -22v20h4")
    body = "M-14 -18l3 -29q1 -8 11 -8t11 8l3 29z"
    fill(pen, coat, body)
    line(pen, ink, 1.5, body)
    dot(pen, skin, 0, -63, 9)
    fill(pen, timber, "M-9 -68q0 -12 9 -12t9 12z")
    line(pen, timber, 3, "M-14 -68h28")
    block(pen, ink, 5, -66, 12, 6, rounding: 2)
    block(pen, ink, 15, -68, 11, 10, rounding: 2)
    oval(pen, "#bfe6f5", 26, -63, 2, 4)
    line(pen, "#1c7a63", 6, "M0 -48l13 4l2 -11")
    dot(pen, skin, 15, -58, 3.5)
  })
}
