// The game that's being played, and the choices that the player hasn't yet committed to.
import router
import ./rules/birds { Band }
import ./rules/career
import ./rules/catches { Plan, trap_count }
import ./rules/gossip
import ./rules/new_town
import ./rules/roll_call { Sorting }
import ./rules/scoring { Report }
import ./rules/squares { Square }
import ./rules/town { TownNumber }
import ./saving

// Days count from 0, which is Monday.
pub type Scene = morning(day: Int) | evening(day: Int) | parade

// What choosing a square puts there.
pub table Tool | title: Str {
  trap         | "Trap"
  spotter      | "Spotter"
}

pub type Refusal = no_square_left | no_spotter_left

// One morning's choices. They lapse if the town or the day changes, by whatever means, or if the
// count no longer has those spotters to send.
data Draft {
  number: TownNumber,
  day: Int,
  baited: List<Square> = [],
  watched: List<Square> = [],
  band: Band? = none,
  tool: Tool = :trap,
}

var home_town: TownNumber = saving.career.latest else random_town()
var last_draft: Draft? = none
pub var sorting = Sorting.catches

pub live number: TownNumber = requested_town() else @home_town
pub live game = saving.career.replay(@number)
pub live scores = career.scores(saving.career)
pub live rumors = gossip.heard(@game.town.character, @game.days.size)

live draft: Draft? = match @last_draft {
  some(last)
    if last.number == @number
      and last.day == @game.days.size
      and @game.can_send(last.watched.size) => last
  else => none
}

pub live baited: List<Square> = @draft?.baited else []
pub live watched: List<Square> = @draft?.watched else []
pub live tool: Tool = if @game.has_bands() { @draft?.tool else :trap } else { :trap }
pub live band = @draft?.band else unused_band()

// Last evening's catch stays on show until the player starts on the next day.
pub live scene: Scene = if @game.report is not none {
  :parade
} else if @draft is not none or @game.days.is_empty() {
  :morning(@game.days.size)
} else {
  :evening(@game.days.size - 1)
}

fn random_town() -> TownNumber { 1 + Random.below(town.last_number) }

fn requested_town() -> TownNumber? {
  text = try router.query("town")
  TownNumber.of(try text.to_int())
}

// An address with no town means whichever was played last, so it wouldn't lead back to this count.
task put_town_in_address {
  run while requested_town() is none

  router.replace("?town={@home_town}")
}

// A color that hasn't been used tells the player most, so that's the one that's offered.
fn unused_band() -> Band {
  Band.all.first_where(color => @game.days.all(day => day.plan.band != color)) else :red
}

fn todays_draft() -> Draft { @draft else Draft { number: @number, day: @game.days.size } }

pub fn wake() {
  if @game.can_trap() { @last_draft = todays_draft() }
}

// Picks up what's in the square, and puts the chosen tool there, unless that's what was picked up.
// A refusal changes nothing.
pub fn toggle(square: Square) -> Refusal? {
  var changed = todays_draft()
  changed.baited.retain(other => other != square)
  changed.watched.retain(other => other != square)
  match @tool {
    :trap => if not @baited.has(square) { changed.baited.push(square) }
    :spotter => if not @watched.has(square) { changed.watched.push(square) }
  }

  if not @game.can_send(changed.watched.size) { return :no_spotter_left }
  if changed.baited.size + changed.watched.size > trap_count { return :no_square_left }
  @last_draft = changed
  none
}

pub fn choose_tool(choice: Tool) { @last_draft = Draft { ..todays_draft(), tool: choice } }

pub fn choose_band(choice: Band) { @last_draft = Draft { ..todays_draft(), band: choice } }

pub fn spring_traps() {
  ready = todays_draft()
  if ready.baited.is_empty() { return }
  plan = Plan { baited: ready.baited, band: @band, watched: ready.watched }
  saving.save(ready.number, :day(ready.day, plan))

  // If this day gives way to another tab's count, its morning mustn't come back.
  @last_draft = none
}

pub fn file_report(report: Report) { saving.save(@number, :report(report)) }

pub fn sort_parade(choice: Sorting) { @sorting = choice }

pub fn visit(chosen: TownNumber) {
  if chosen != @number { router.push("?town={chosen}") }
}

pub fn visit_new_town() { visit(new_town.pick(saving.career, @number, random_town())) }
