// The game that's being played, and the choices that the player hasn't yet committed to.
import router
import ./rules/birds { Band }
import ./rules/catches { Plan, trap_count }
import ./rules/census { Census }
import ./rules/gossip
import ./rules/roll_call { Sorting }
import ./rules/scoring { Report }
import ./rules/squares { Square }
import ./rules/town { TownNumber }

// Days count from 0, which is Monday.
pub type Scene = morning(day: Int) | evening(day: Int) | parade

pub var game = Census(requested_town() else (1 + Random.below(town.last_number)))
pub var baited: List<Square> = []
pub var sorting = Sorting.catches
var chosen_band: Band? = none

// The latest day that the player has got up for. Until they do, last evening's catch stays on show.
var woken_day = 0

pub live scene: Scene = if @game.report is not none {
  :parade
} else if @woken_day == @game.days.size {
  :morning(@woken_day)
} else {
  :evening(@game.days.size - 1)
}

// A color that hasn't been used tells the player most, so that's the one that's offered.
pub live band = @chosen_band
  else Band.all.first_where(band => @game.days.all(day => day.plan.band != band))
  else :red

pub live rumors = gossip.heard(@game.town.character, @game.days.size)

fn requested_town() -> TownNumber? { TownNumber.of(try (try router.query("town")).to_int()) }

// Returns false if the square needs a trap and there's none left.
pub fn toggle_bait(square: Square) -> Bool {
  if @baited.has(square) {
    @baited.retain(other => other != square)
  } else {
    if @baited.size == trap_count { return false }
    @baited.push(square)
  }

  true
}

pub fn choose_band(choice: Band) { @chosen_band = choice }

pub fn spring_traps() {
  if @scene is not :morning(_) or @baited.is_empty() { return }
  @game.run_day(Plan { squares: @baited, band: @band })
  @baited = []
  @chosen_band = none
}

pub fn wake() {
  if @game.can_trap() { @woken_day = @game.days.size }
}

pub fn file(report: Report) { @game.file(report) }

pub fn sort_parade(choice: Sorting) { @sorting = choice }
