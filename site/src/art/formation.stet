// The parade's layout. The birds stand in columns along a ruler, so the line ends at their number.
import ../rules/birds { Bird }
import ../rules/roll_call { Sorting }
import ./figure { Figure, idling }
import ./geometry { Point, Shape }

pub const margin = 40.0
pub const top = 222.0

// A wild estimate runs off the ruler, so that it doesn't shrink the birds to specks.
const longest_ruler = 600

// The bars that lie below the ruler, from the top down. Each has a label under it.
pub type Bar = report | textbook | spotters

// These are in letters: from the ruler to the first bar, from one bar to the next, and from a bar
// to the middle of its label.
const first_bar_drop = 2.9
const bar_spacing = 3.3
pub const label_drop = 1.4

pub data Formation { shape: Shape, ruler_end: Int, has_spotters_bar: Bool }

// Makes the ruler long enough for all of `numbers`.
pub fn Formation.new(shape: Shape, numbers: [Int], has_spotters_bar: Bool = false) -> Formation {
  claim every number in numbers { result.ruler_end >= min(number, 600) }

  ruler_end = min(longest_ruler, 50 * (numbers.max() else 1).ceil_div(50))
  Formation { shape, ruler_end, has_spotters_bar }
}

fn Formation.depth(self) -> Int {
  if @shape == :wide { 10 } else { 20 }
}

// A phone shows the picture at about half size, so its lettering has to be larger.
pub fn Formation.letter_size(self) -> F64 {
  if @shape == :wide { 17.0 } else { 24.0 }
}

fn drop_to(bar: Bar) -> F64 { first_bar_drop + bar_spacing * F64(Int(bar)) }

pub fn Formation.y_of(self, bar: Bar) -> F64 { @bottom() + drop_to(bar) * @letter_size() }

// Where the ruler lies. That leaves room for the last bar's label, and a margin below it.
pub fn Formation.bottom(self) -> F64 {
  last_bar: Bar = if @has_spotters_bar { :spotters } else { :textbook }
  below_label = if @shape == :wide { 36.0 } else { 33.0 }
  @shape.height - ((drop_to(last_bar) + label_drop) * @letter_size() + below_label).floor()
}

pub fn Formation.column_width(self) -> F64 { @x_of(@depth()) - margin }
pub fn Formation.row_height(self) -> F64 { (@bottom() - top) / F64(@depth()) }

pub fn Formation.x_of(self, number: Int) -> F64 {
  margin + (@shape.width - 2.0 * margin) * F64(number) / F64(@ruler_end)
}

// The top left corner of the tile that the bird at `position` in the line stands on.
pub fn Formation.tile(self, position: Int) -> Point {
  row = position % @depth()
  Point { x: @x_of(position - row), y: top + F64(row) * @row_height() }
}

pub fn Formation.figures(self, birds: [Bird], sorting: Sorting, seconds: F64) -> List<Figure> {
  // The figures that are painted are the town's birds, once each, in their own bands.
  claim is_permutation(result.map(figure => figure.id), range_list(0, birds.size))
  claim every figure in result {
    figure.bands == birds[figure.id].bands and figure.plumage == birds[figure.id].plumage
  }

  ids = roll_call.line_up(birds, sorting)
  List.filled_by(ids.size, position => {
    id = ids[position]
    Figure {
      id,
      place: @tile(position).moved(@column_width() / 2.0, @row_height() * 0.88),
      size: min(@column_width() / 29.0, @row_height() / 38.0),
      plumage: birds[id].plumage,
      bands: birds[id].bands,
      pose: idling(id, seconds),
    }
  })
}
