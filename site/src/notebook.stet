// All that the player has learned so far.
import widgets/tabs
import ./hearsay { Hearsay }
import ./ledgers { ColorLedger, DayLedger, WatchLedger }
import ./portrait { Portrait }
import ./rules/catches { Day }
import ./rules/clues
import ./rules/estimates { Estimate }
import ./rules/spotters
import ./session
import ./words

const portrait_count = 4

table Topic | title: Str {
  days      | "Days"
  colors    | "Colors"
  regulars  | "Regulars"
  gossip    | "Gossip"
  spotters  | "Spotters"
}

pub view Notebook() {
  var topic = Topic.days
  live days = session.game.days

  <section class="paper" aria-label="Notebook">
    <Headline days={@days}/>
    <tabs.Tabs
      id="topics"
      class="topics"
      aria-label="Notes"
      items={Topic.all}
      selected={@topic}
      on.select={@topic = value}
    >
      view label(choice) { {choice.title} }
    </tabs.Tabs>
    <tabs.Panel id="topics" class="topic">
      match @topic {
        :days => <DayLedger days={@days}/>
        :colors => <ColorLedger days={@days}/>
        :regulars => <Regulars days={@days}/>
        :gossip => for rumor in session.rumors { <Hearsay rumor={rumor}/> }
        :spotters => <WatchLedger days={@days}/>
      }
    </tabs.Panel>
  </section>
}

view Headline(days: List<Day>) {
  <dl class="figures" class.paired={spotters.went_out(days)}>
    <div>
      <dt>"Birds banded"</dt>
      <dd id="banded">{catches.banded_count(days)}</dd>
    </div>
    <div>
      <dt>"The textbook says"</dt>
      <dd id="estimate">
        <Guess
          estimate={estimates.estimate(days, :textbook)}
          excuse="No number until a bird is caught again."
        />
      </dd>
    </div>
    if spotters.went_out(days) {
      <div>
        <dt>"The spotters say"</dt>
        <dd id="spotters-estimate">
          <Guess
            estimate={estimates.estimate(days, :spotters)}
            excuse="No number until a banded bird is seen."
          />
        </dd>
      </div>
    }
  </dl>
}

view Guess(estimate: Estimate?, excuse: Str) {
  if estimate is some(found) {
    "{found.best} " <small>"or {found.low} to {found.high}"</small>
  } else {
    <small>{excuse}</small>
  }
}

view Regulars(days: List<Day>) {
  live regulars = clues.regulars(days)
  live twice = @regulars.count(regular => regular.bands.size == 2)

  <ul class="regulars">
    for regular in @regulars[..min(portrait_count, @regulars.size)] {
      <li>
        <Portrait plumage={regular.plumage} bands={regular.bands}/>
        <b>{words.bird_name(regular.id)}</b>
        <span>"{regular.bands.size} times"</span>
      </li>
    }
  </ul>
  <p id="frequencies">
    "Caught once: {catches.banded_count(days) - @regulars.size}. Twice: {@twice}. More often: {@regulars.size - @twice}."
  </p>
  <p class="hint">"When the same few birds keep coming back, the town looks smaller than it is."</p>
}
