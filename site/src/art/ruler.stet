// The parade's ruler, and the answers that are marked along it.
import browser
import ../rules/estimates { Estimate }
import ../rules/scoring { Report }
import ./brush { Pen, block, ink, line, paper }
import ./formation { Formation, label_drop, margin, top }

const player_color = "#b23f2c"
const textbook_color = "#2c5fa8"
const spotters_color = "#176b56"

pub fn paint(pen: Pen, layout: Formation) {
  bottom = layout.bottom()
  size = layout.letter_size()
  line(pen, ink, 2, "M{margin} {bottom}H{layout.x_of(layout.ruler_end)}")
  for number in 0..=layout.ruler_end by 10 {
    is_major = number % 50 == 0
    line(pen, ink, 1.5, "M{layout.x_of(number)} {bottom}v{if is_major { 10 } else { 5 }}")
    if is_major {
      write(pen, layout, "{number}", ink, number, bottom + 1.4 * size, 0.85 * size)
    }
  }
}

pub fn paint_report(pen: Pen, layout: Formation, report: Report) {
  left = layout.x_of(report.low)
  block(
    pen,
    "rgb(178 63 44 / 0.3)",
    left - 1.0,
    top - 8.0,
    layout.x_of(report.high) - left + 2.0,
    layout.bottom() - top + 18.0,
  )
  paint_span(
    pen,
    layout,
    "You: {report.low} to {report.high}",
    player_color,
    (report.low, report.high),
    layout.y_of(:report),
  )
}

pub fn paint_textbook(pen: Pen, layout: Formation, estimate: Estimate?) {
  y = layout.y_of(:textbook)
  if estimate is some(found) {
    paint_estimate(pen, layout, "Textbook", textbook_color, found, y)
  } else {
    excuse = "Textbook: no recapture, so no number"
    write(pen, layout, excuse, textbook_color, layout.ruler_end / 2, y, layout.letter_size())
  }
}

pub fn paint_spotters(pen: Pen, layout: Formation, found: Estimate) {
  paint_estimate(pen, layout, "Spotters", spotters_color, found, layout.y_of(:spotters))
}

fn paint_estimate(pen: Pen, layout: Formation, name: Str, color: Str, found: Estimate, y: F64) {
  arrow = if found.high > layout.ruler_end { " →" } else { "" }
  label = "{name}: {found.best}, or {found.low} to {found.high}{arrow}"
  paint_span(pen, layout, label, color, (found.low, found.high), y)

  x = layout.x_of(found.best)
  pen.set_line_dash([7, 7])
  line(pen, color, 3, "M{x} {top}V{layout.bottom()}")
  pen.set_line_dash(List<F64>())
  brush.dot(pen, color, x, y, 10)
  brush.dot(pen, paper, x, y, 5)
}

// The flag that moves along the ruler as the birds land, and ends at the truth.
pub fn paint_count(pen: Pen, layout: Formation, count: Int) {
  x = layout.x_of(count)
  line(pen, ink, 4, "M{x} {top - 18.0}V{layout.bottom() + 10.0}")
  block(pen, ink, x - 38.0, top - 56.0, 76, 42, rounding: 9)
  write(pen, layout, "{count}", paper, count, top - 33.0, 30)
}

fn paint_span(pen: Pen, layout: Formation, label: Str, color: Str, span: (Int, Int), y: F64) {
  (low, high) = span
  size = layout.letter_size()

  // A range that's all beyond the picture still gets a stub, past the ruler's end.
  left = min(layout.x_of(low), layout.shape.width - margin / 2.0)
  block(pen, color, left - 2.0, y - 5.0, layout.x_of(high) - left + 4.0, 10, rounding: 3)
  write(pen, layout, label, color, (low + high) / 2, y + label_drop * size, size)
}

// Centers text on one of the ruler's numbers, or as near to it as the picture's edges allow.
fn write(pen: Pen, layout: Formation, text: Str, color: Str, number: Int, y: F64, size: F64) {
  pen.font = "bold {size}px system-ui, sans-serif"
  pen.text_align = :center
  pen.text_baseline = :middle
  pen.fill_style = color
  room = pen.measure_text(text).width / 2.0 + 6.0
  pen.fill_text(text, max(room, min(layout.x_of(number), layout.shape.width - room)), y)
}
