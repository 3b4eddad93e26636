// The parade's layout. The birds stand in columns along a ruler, so the line ends at their number.
import ../rules/birds { Bird }
import ../rules/roll_call { Sorting }
import ./figure { Figure, idling }
import ./geometry { Point, Shape }

pub const margin = 40.0
pub const top = 222.0

// A wild estimate runs off the ruler, so that it doesn't shrink the birds to specks.
const longest_ruler = 600

pub data Formation { shape: Shape, ruler_end: Int, has_spotters_bar: Bool }

// Makes the ruler long enough for all of `numbers`.
pub fn Formation.new(shape: Shape, numbers: [Int], has_spotters_bar: Bool = false) -> Formation {
  claim every number in numbers { result.ruler_end >= min(number, 600) }

  ruler_end = min(longest_ruler, 50 * (numbers.max() else 1).ceil_div(50))
  Formation { shape, ruler_end, has_spotters_bar }
}

fn Formation.depth(self) -> Int {
  if @shape == :wide { 10 } else { 20 }
}

pub fn Formation.bottom(self) -> F64 { @shape.height - footer_height(@shape, @has_spotters_bar) }

// The room that's left below the ruler, for the bars and their labels.
table footer_height(shape: Shape, has_spotters_bar: Bool) -> F64 {
  :wide | false => 165.0
  :wide | true  => 221.0
  :tall | false => 215.0
  :tall | true  => 294.0
}

pub fn Formation.column_width(self) -> F64 { @x_of(@depth()) - margin }
pub fn Formation.row_height(self) -> F64 { (@bottom() - top) / F64(@depth()) }

pub fn Formation.x_of(self, number: Int) -> F64 {
  margin + (@shape.width - 2.0 * margin) * F64(number) / F64(@ruler_end)
}

// The top left corner of the tile that the bird at `position` in the line stands on.
pub fn Formation.tile(self, position: Int) -> Point {
  row = position % @depth()
  Point { x: @x_of(position - row), y: top + F64(row) * @row_height() }
}

pub fn Formation.figures(self, birds: [Bird], sorting: Sorting, seconds: F64) -> List<Figure> {
  // The figures that are painted are the town's birds, once each, in their own bands.
  claim is_permutation(result.map(figure => figure.id), range_list(0, birds.size))
  claim every figure in result {
    figure.bands == birds[figure.id].bands and figure.plumage == birds[figure.id].plumage
  }

  ids = roll_call.line_up(birds, sorting)
  List.filled_by(ids.size, position => {
    id = ids[position]
    Figure {
      id,
      place: @tile(position).moved(@column_width() / 2.0, @row_height() * 0.88),
      size: min(@column_width() / 29.0, @row_height() / 38.0),
      plumage: birds[id].plumage,
      bands: birds[id].bands,
      pose: idling(id, seconds),
    }
  })
}
