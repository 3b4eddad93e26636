// Where things are in the picture. Its units are its own, and the canvas scales them to fit.
import ../rules/squares { Square }

pub const cell_width = 240.0
pub const cell_height = 220.0
pub const sky_height = 60.0

pub data Point { x: F64, y: F64 }

pub fn Point.moved(self, right: F64, down: F64) -> Point { Point { x: @x + right, y: @y + down } }

// A phone gets the tall shape, which swaps the town's rows and columns. Neighbors stay neighbors.
pub table Shape | width: F64 | height: F64 {
  wide          | 960.0      | 720.0
  tall          | 720.0      | 940.0
}

// The middle of the line that a square's buildings stand on. Its paving lies below that.
pub fn Shape.doorstep(self, square: Square) -> Point {
  (across, down) = match self {
    :wide => (square.column(), square.row())
    :tall => (square.row(), square.column())
  }

  Point { x: (F64(across) + 0.5) * cell_width, y: sky_height + F64(down) * cell_height + 100.0 }
}

// A number from 0 to 1 that looks random, but is the same in every frame.
pub fn jitter(index: Int, salt: Int) -> F64 {
  ((F64(index) * 12.9898 + F64(salt) * 78.233).sin() * 43758.5453).floor_mod(1.0)
}
