// The buttons and street signs that lie over the picture of the town.
import widgets/toasts
import ./rules/catches { trap_count }
import ./rules/squares { Square }
import ./session
import ./swatch { Swatch }
import ./words

pub view Signs() {
  live spare = trap_count - session.baited.size

  if session.scene is :morning(_) {
    <p class="prompt">
      if @spare == 0 {
        "All set. Now spring the traps."
      } else {
        "Pick a square to bait: {@spare.with_noun("trap", "traps")} left"
      }
    </p>
  }
  <div class="squares" role="group" aria-label="The town's squares">
    for square in Square.all {
      match session.scene {
        :morning(_) => <BaitButton square={square}/>
        :evening(day) => <CatchSign square={square} day={day}/>
        :parade => {}
      }
    }
  </div>
}

fn toggle(square: Square) {
  if not session.toggle_bait(square) {
    toasts.show("The budget covers only {trap_count} traps. Pick one up first.", duration: 3s)
  }
}

view BaitButton(square: Square) {
  live is_baited = session.baited.has(square)

  <button
    class="square plain"
    id="square-{square.name}"
    aria-label={square.title}
    aria-describedby="notes-{square.name}"
    aria-pressed={@is_baited}
    on.click={toggle(square)}
  >
    <span class="notes" id="notes-{square.name}" class.sr-only={@is_baited}>
      for i, day in session.game.days key i {
        if not day.plan.squares.has(square) { continue }
        <span class="visit">
          <Swatch band={day.plan.band}/>
          " {words.weekdays[i].first_bytes(3)}: {words.short_tally(day.captures_in(square))}"
        </span>
      }
      if session.game.busy_squares.has(square) { <span class="sr-only">"Busy yesterday"</span> }
    </span>
    <span class="sign">{square.title}</span>
  </button>
}

view CatchSign(square: Square, day: Int) {
  today = session.game.days.get(day) else return

  <div class="square" id="catch-{square.name}">
    if today.plan.squares.has(square) {
      <span class="sign tally">
        <span class="sr-only">"{square.title}: "</span>
        {words.short_tally(today.captures_in(square))}
      </span>
    }
  </div>
}
