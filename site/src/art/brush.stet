// The picture's colors, and the few strokes that everything is painted with.
import browser
import math { tau }
import ./geometry { Point }

pub type Pen = CanvasRenderingContext2D

pub const ink = "#252c42"
pub const paper = "#fffaf0"
pub const stone = "#f7ecd4"
pub const shade = "#d9c6a3"
pub const brick = "#c25b45"
pub const slate = "#4e5b78"
pub const copper = "#4f9c8b"
pub const gold = "#eeb63f"
pub const timber = "#7c5238"
pub const grass = "#a9c686"

// `outline` is in the notation of an SVG path.
pub fn fill(pen: Pen, color: Str, outline: Str) {
  pen.fill_style = color
  pen.fill(Path2D(outline))
}

pub fn line(pen: Pen, color: Str, width: F64, outline: Str) {
  pen.stroke_style = color
  pen.line_width = width
  pen.line_cap = :round
  pen.line_join = :round
  pen.stroke(Path2D(outline))
}

pub fn oval(pen: Pen, color: Str, x: F64, y: F64, radius_x: F64, radius_y: F64) {
  pen.fill_style = color
  pen.begin_path()
  pen.ellipse(x, y, radius_x, radius_y, 0, 0, tau)
  pen.fill()
}

pub fn dot(pen: Pen, color: Str, x: F64, y: F64, radius: F64) {
  oval(pen, color, x, y, radius, radius)
}

pub fn block(pen: Pen, color: Str, x: F64, y: F64, width: F64, height: F64, rounding: F64 = 0.0) {
  pen.fill_style = color
  pen.begin_path()
  pen.round_rect(x, y, width, height, rounding)
  pen.fill()
}

// Paints with the origin at `place`, and then puts the pen back as it was.
pub fn at(pen: Pen, place: Point, scale: F64, paint: fn()) {
  pen.save()
  pen.translate(place.x, place.y)
  pen.scale(scale, scale)
  paint()
  pen.restore()
}
