// The buttons and street signs that lie over the picture of the town.
import icons { Icon }
import widgets/toasts
import ./draft { Refusal }
import ./rules/catches { Day, banded_among, spotter_count, trap_count }
import ./rules/squares { Square }
import ./session
import ./swatch { Swatch }
import ./timeline
import ./words

pub view Signs() {
  if timeline.scene is :morning(_) { <p class="prompt">{prompt()}</p> }
  <div class="squares" role="group" aria-label="The town's squares">
    for square in Square.all {
      match timeline.scene {
        :morning(_) => <SquareButton square={square}/>
        :evening(day) => <CatchSign square={square} day={day}/>
        :parade => {}
      }
    }
  </div>
}

fn prompt() -> Text {
  spare = trap_count - draft.baited.size - draft.watched.size
  if spare == 0 {
    return if draft.baited.is_empty() {
      "Swap a spotter for a trap."
    } else {
      "All set. Now spring the traps."
    }
  }

  if draft.tool == :trap {
    return "Pick a square to bait: {spare.with_noun("trap", "traps")} left"
  }

  if session.game.can_send(draft.watched.size + 1) {
    "Pick a square to watch"
  } else {
    "No more spotters this week"
  }
}

fn toggle(square: Square) {
  if draft.toggle(square) is some(refusal) { toasts.show(reason(refusal), duration: 3s) }
}

fn reason(refusal: Refusal) -> Text {
  match refusal {
    :no_spotter_left =>
      "The council pays for only {spotter_count} spotters a week. Set a trap instead."
    :no_square_left if draft.tool == :trap and draft.watched.is_empty() =>
      "The budget covers only {trap_count} traps. Pick one up first."
    :no_square_left => "Traps and spotters can cover only {trap_count} squares. Pick one up first."
  }
}

// What a day found in a square, if it had a trap or a spotter there.
fn tally(day: Day, square: Square) -> Text? {
  is_watched = day.plan.watched.has(square)
  if not is_watched and not day.plan.baited.has(square) { return none }

  met = day.met_in(square)
  (all, known) = if is_watched { ("seen", "banded") } else { ("caught", "again") }
  "{met.size} {all}, {banded_among(met)} {known}"
}

view SquareButton(square: Square) {
  live is_watched = draft.watched.has(square)
  live is_taken = @is_watched or draft.baited.has(square)

  <button
    class="square plain"
    id="square-{square.name}"
    aria-label={square.title}
    aria-describedby="notes-{square.name}"
    aria-pressed={@is_taken}
    on.click={toggle(square)}
  >
    <span class="notes" id="notes-{square.name}" class.sr-only={@is_taken}>
      if @is_taken {
        <span>
          if @is_watched { "Has a spotter" } else { "Has a trap" }
        </span>
      }
      for i, day in session.game.days key i {
        found = tally(day, square) else continue
        <span class="visit">
          if day.plan.watched.has(square) {
            <Icon name={icons.binoculars}/>
          } else {
            <Swatch band={day.plan.band}/>
          }
          " {words.weekdays[i].first_bytes(3)}: {found}"
        </span>
      }
      if session.game.busy_squares.has(square) { <span class="sr-only">"Busy yesterday"</span> }
    </span>
    <span class="sign" class.watched={@is_watched}>{square.title}</span>
  </button>
}

view CatchSign(square: Square, day: Int) {
  today = session.game.days.get(day) else return

  <div class="square" id="catch-{square.name}">
    if tally(today, square) is some(found) {
      <span class="sign tally" class.watched={today.plan.watched.has(square)}>
        <span class="sr-only">"{square.title}: "</span>
        {found}
      </span>
    }
  </div>
}
