// All that the player decides and finds in a day.
import ./birds { Band, Plumage }
import ./squares { Square }

pub const trap_count = 4

pub data Plan { squares: List<Square>, band: Band } where 1 <= squares.size <= trap_count

// Each square once, in reading order. A save that was edited by hand may list one twice.
pub fn Plan.baited(self) -> List<Square> { Square.all.filter(square => @squares.has(square)) }

// `worn` has the bands that the bird arrived with, and so leaves out the day's own.
pub data Capture { bird: Size, square: Square, plumage: Plumage, worn: List<Band> }

pub fn Capture.is_recapture(self) -> Bool { not @worn.is_empty() }

pub type Day { pub readonly plan: Plan, pub readonly captures: List<Capture> }
  // No bird is caught twice in one day.
  claim every later in 0..@captures.size {
    every earlier in 0..later { @captures[earlier].bird != @captures[later].bird }
  }

pub fn Day.new(plan: Plan) -> Day { Day { plan, captures: [] } }

pub fn Day.record(edit self, take capture: Capture) {
  proved require not @has_caught(capture.bird)

  @captures.push(capture)
}

pub fn Day.has_caught(self, bird: Int) -> Bool {
  // The claims about bands rely on this.
  claim result == any capture in @captures { capture.bird == bird }

  @captures.any(capture => capture.bird == bird)
}

pub fn Day.captures_in(self, square: Square) -> List<Capture> {
  @captures.filter(capture => capture.square == square)
}
