// The card that says what to do next.
import ./draft { Tool }
import ./hearsay { Hearsay }
import ./report_form { ReportForm }
import ./rules/birds { Band }
import ./rules/catches { Day, Encounter, banded_among, trap_count }
import ./session
import ./timeline
import ./verdict { Verdict }
import ./words { weekdays }

pub view Orders() {
  var is_reporting = false

  <div id="orders" tabindex="-1">
    match timeline.scene {
      :morning(day) => <section class="paper orders"><Morning day={day}/></section>
      :evening(_) if @is_reporting => <ReportForm on.close={@is_reporting = false}/>
      :evening(day) => <section class="paper orders">
        <Evening day={day} on.report={@is_reporting = true}/>
      </section>
      :parade if not timeline.is_counted => <RollCall/>
      :parade => <Verdict/>
    }
  </div>
}

table advice(day: Int) -> Str {
  0    => "Pick up to four squares on the map to bait. Circling birds mark where it was busy yesterday. Every bird that you catch gets a band and goes free."
  1    => "Old squares bring back banded birds, and new ones find hidden flocks. You need some of each."
  else => "Circling birds mark yesterday's busiest squares, but a flock can move next door overnight."
}

view Morning(day: Int) {
  <h2>"{weekdays[day]} morning"</h2>
  <p>{advice(day)}</p>
  <Tools/>
  <fieldset class="bands">
    <legend>"Today's band: " <b>{draft.band.title}</b></legend>
    for band in Band.all {
      <input
        type="radio"
        name="band"
        aria-label="{band.title} band"
        style.border-color={band.color}
        checked={draft.band == band}
        on.change={draft.choose_band(band)}
      />
    }
  </fieldset>
  <footer>
    <button class="primary" disabled={draft.baited.is_empty()} on.click={draft.spring_traps()}>
      "Spring the traps"
    </button>
    <span class="muted" id="traps-set" role="status">
      "{draft.baited.size + draft.watched.size} of {trap_count} set"
      if draft.baited.is_empty() and not draft.watched.is_empty() {
        ", but a day needs at least one trap"
      }
    </span>
  </footer>
}

view Tools() {
  live left = session.game.spotters_left()

  if not session.game.has_bands() {
    <p class="hint" id="spotters-left">"Spotters can go out once some bird has a band."</p>
    return
  }

  <div class="tools">
    <div class="segmented" role="group" aria-label="What to put in a square">
      for tool in Tool.all {
        <button aria-pressed={draft.tool == tool} on.click={draft.choose_tool(tool)}>
          {tool.title}
        </button>
      }
    </div>
    <span class="muted" id="spotters-left" role="status">
      if @left == 0 { "No spotters left" } else { "{@left.with_noun("spotter", "spotters")} left" }
      if not draft.watched.is_empty() { ", {draft.watched.size} posted" }
    </span>
  </div>
}

view Evening(day: Int, on.report) {
  today = session.game.days.get(day) else return

  <h2>"{weekdays[day]} evening"</h2>
  <p id="summary" role="status">{catch_summary(today)}</p>
  if not today.captures.is_empty() { <Beads day={today}/> }
  if not today.plan.watched.is_empty() {
    <p id="watch-summary" role="status">{watch_summary(today)}</p>
  }
  for rumor in session.rumors {
    if rumor.day == day { <Hearsay rumor={rumor}/> }
  }
  <footer>
    if session.game.can_trap() {
      // The second half of a double click on "Spring the traps" mustn't skip the evening.
      <button class="primary" autofocus on.click={if event.click_count < 2 { draft.wake() }}>
        "On to {weekdays[day + 1]}"
      </button>
      <button class="ghost" on.click={on.report()}>"Report early"</button>
    } else {
      <button class="primary" autofocus on.click={on.report()}>"Write the report"</button>
    }
  </footer>
}

// One bead for each bird, so that the banded share of the catch can be seen at a glance.
view Beads(day: Day) {
  <div class="beads" aria-hidden="true">
    for capture in day.captures.sorted_by(
      caught => (-caught.worn.size, caught.worn.map(band => Int(band)))
    )
        key capture.bird {
      <span class="bead">
        for i, band in capture.worn key i { <span style.background-color={band.color}></span> }
      </span>
    }
    <p class="hint">"One dot for each bird, in the colors that it arrived wearing."</p>
  </div>
}

fn catch_summary(day: Day) -> Text {
  found = pigeons_and_banded(day.captures) else return "The traps are empty. Not one pigeon came."
  "You caught {found} had been caught before. Each leaves with a new {day.plan.band.name} band."
}

fn watch_summary(day: Day) -> Text {
  who = if day.plan.watched.size == 1 { "Your spotter" } else { "Your spotters" }
  found = pigeons_and_banded(day.sightings) else return "{who} saw no pigeons."
  "{who} saw {found} had a band."
}

// Gives words such as "62 pigeons, and 13 (21%)", or none if no bird was met.
fn pigeons_and_banded(met: [Encounter]) -> Text? {
  if met.is_empty() { return none }

  banded = banded_among(met)
  known = if banded == 0 { "none" } else { "{banded} ({words.percent(banded, met.size)})" }
  "{met.size.with_noun("pigeon", "pigeons")}, and {known}"
}

view RollCall() {
  <section class="paper orders">
    <h2>"Sunday parade"</h2>
    <p>"By order of the mayor, every pigeon will now stand still and be counted."</p>
    <footer><button on.click={timeline.skip()}>"Skip to the result"</button></footer>
  </section>
}
