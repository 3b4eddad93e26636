// How to play.
import widgets/dialog { Dialog }
import ./portrait { Portrait }
import ./rules/birds { Plumage }
import ./rules/catches { spotter_count, trap_count }
import ./rules/census { week_length }

const sample_catch: List<Plumage> = [
  :slate, :charcoal, :slate, :ginger, :slate, :white, :slate, :slate, :charcoal, :slate,
]

// The idea of the game in one picture, for the first morning.
pub view Trick() {
  <h2>"How to count what you can't see"</h2>
  <p>"Say that you band 40 birds today. Tomorrow you catch ten, and two have bands."</p>
  <div class="sample" aria-hidden="true">
    for i, plumage in sample_catch key i {
      <Portrait plumage={plumage} bands={if i < 2 { [:red] } else { [] }}/>
    }
  </div>
  <p>
    "So your 40 are about a fifth of the town, and there are "
    <b>"about 200"</b>
    ". That's the textbook's method. The pigeons haven't read it."
  </p>
}

pub view Handbook(on.close) {
  <Dialog aria-label="Handbook" on.close={on.close()}>
    <div class="handbook">
      // With the focus on the button, a phone would open this scrolled to its end.
      <h2 tabindex="-1" autofocus>"The counter's handbook"</h2>
      <p>
        "You have {week_length} days. Each morning, bait up to {trap_count} squares and pick a band. Every bird that you catch gets that band, keeps its old ones, and goes free. Point at one, or tap it, for a closer look. You can also tab to the picture and use the arrow keys."
      </p>
      <p>
        "The textbook works out a total from the share of your catches that had bands. Three things fool it."
      </p>
      <ul>
        <li>
          <b>"Hidden flocks. "</b>
          "Birds that never pass a trap aren't counted. Circling birds mark yesterday's busiest squares, but flocks wander."
        </li>
        <li><b>"Greedy regulars "</b> "come back for more, so it guesses low."</li>
        <li><b>"Wary birds "</b> "are seldom caught twice, so it guesses high."</li>
      </ul>
      <p id="on-spotters">
        "Once a bird has a band, you can post a " <b>"spotter"</b>
        " in place of a trap, up to {spotter_count} times in the week. A spotter reads the bands of every bird in the square, and catches none. Wary birds can't hide from a spotter, but your choice of square can fool one: watching only where you've banded reads low, and only where you haven't reads high. Bait next door can also draw banded regulars out of sight."
      </p>
      <p>
        "Listen to the gossip, which is always true, and then report a range. A narrower one earns more, up to 1,000 points, but a miss earns nothing."
      </p>
      <button class="primary" on.click={on.close()}>"Back to the pigeons"</button>
    </div>
  </Dialog>
}
