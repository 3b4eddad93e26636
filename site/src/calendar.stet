// The week at a glance, with the band that each day used.
import ./session
import ./swatch { Swatch }
import ./timeline
import ./words { weekdays }

pub view Calendar() {
  live today = match timeline.scene {
    :morning(day) | :evening(day) => day
    :parade => weekdays.size
  }

  <ol aria-label="The week">
    for i, name in weekdays + ["Sunday"] key i {
      <li aria-current={i == @today}>
        {name.first_bytes(3)}
        if session.game.days.get(i) is some(day) { <Swatch band={day.plan.band}/> }
      </li>
    }
  </ol>
}
