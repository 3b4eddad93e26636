// The morning's choices, which the player commits to by springing the traps.
import ./address
import ./rules/birds { Band }
import ./rules/catches { Plan, trap_count }
import ./rules/squares { Square }
import ./rules/town { TownNumber }
import ./saving
import ./session

// What choosing a square puts there.
pub table Tool | title: Str {
  trap         | "Trap"
  spotter      | "Spotter"
}

pub type Refusal = no_square_left | no_spotter_left

// One morning's choices. They lapse if the town or the day changes, by whatever means, or if the
// count no longer has those spotters to send.
data Draft {
  number: TownNumber,
  day: Int,
  baited: List<Square> = [],
  watched: List<Square> = [],
  band: Band? = none,
  tool: Tool = :trap,
}

var last_draft: Draft? = none

live current: Draft? = match @last_draft {
  some(last)
    if last.number == address.number
      and last.day == session.game.days.size
      and session.game.can_send(last.watched.size) => last
  else => none
}

pub live is_begun = @current is not none
pub live baited: List<Square> = @current?.baited else []
pub live watched: List<Square> = @current?.watched else []
pub live tool: Tool = if session.game.has_bands() { @current?.tool else :trap } else { :trap }
pub live band = @current?.band else unused_band()

// A color that hasn't been used tells the player most, so that's the one that's offered.
fn unused_band() -> Band {
  Band.all.first_where(color => session.game.days.all(day => day.plan.band != color)) else :red
}

fn todays_draft() -> Draft {
  @current else Draft { number: address.number, day: session.game.days.size }
}

pub fn wake() {
  if session.game.can_trap() { @last_draft = todays_draft() }
}

// Picks up what's in the square, and puts the chosen tool there, unless that's what was picked up.
// A refusal changes nothing.
pub fn toggle(square: Square) -> Refusal? {
  var changed = todays_draft()
  changed.baited.retain(other => other != square)
  changed.watched.retain(other => other != square)
  match @tool {
    :trap => if not @baited.has(square) { changed.baited.push(square) }
    :spotter => if not @watched.has(square) { changed.watched.push(square) }
  }

  if not session.game.can_send(changed.watched.size) { return :no_spotter_left }
  if changed.baited.size + changed.watched.size > trap_count { return :no_square_left }
  @last_draft = changed
  none
}

pub fn choose_tool(choice: Tool) { @last_draft = Draft { ..todays_draft(), tool: choice } }

pub fn choose_band(choice: Band) { @last_draft = Draft { ..todays_draft(), band: choice } }

pub fn spring_traps() {
  ready = todays_draft()
  if ready.baited.is_empty() { return }
  plan = Plan { baited: ready.baited, band: @band, watched: ready.watched }
  saving.save(ready.number, :day(ready.day, plan))

  // If this day gives way to another tab's count, its morning mustn't come back.
  @last_draft = none
}
