// The truth, and how the player, the textbook and the spotters each did.
import browser
import widgets/toasts
import ./address
import ./rules/census { Census }
import ./rules/estimates { Estimate, Source }
import ./rules/scoring { Report, largest_answer }
import ./rules/spotters
import ./session
import ./words

pub view Verdict() {
  game = session.game
  report = game.report else return
  points = game.points() else return
  truth = game.town.birds.size

  <section class="paper orders" id="verdict" tabindex="-1" autofocus>
    <h2>"There are {truth} pigeons."</h2>
    <p class="stamp" class.missed={points == 0}>
      <b id="points">{points.with_noun("point", "points")}</b>
      <span id="rank">{scoring.rank(points)}</span>
    </p>
    <p id="yours">"You said {report.low} to {report.high}, {outcome(report, truth)}."</p>
    <p id="textbooks">{rival_outcome(game, :textbook)}</p>
    if spotters.went_out(game.days) { <p id="spotters">{rival_outcome(game, :spotters)}</p> }
    <footer>
      <button class="primary" on.click={address.visit_new_town()}>"Count another town"</button>
      <button on.click={await copy_challenge(points)}>"Challenge a friend"</button>
    </footer>
  </section>
}

fn copy_challenge(points: Int) {
  link = "{window.location.origin}{window.location.pathname}?town={address.number}"
  boast = "I scored {points} counting the pigeons of {words.town_name(address.number)}."
  if await Clipboard.write("{boast} Your turn: {link}") {
    toasts.show("Copied a link to this town.", kind: :success)
  } else {
    toasts.show("Send them this link: {link}", duration: 0s)
  }
}

fn outcome(report: Report, truth: Int) -> Text {
  if truth < report.low { return "which is {report.low - truth} too high" }
  if truth > report.high { return "which is {truth - report.high} too low" }
  "and you were right"
}

fn rival_outcome(game: Census, source: Source) -> Text {
  // The sentence gives the source's own points, and no others.
  claim match (game.points_of(source), source) {
    (none, :textbook) => result == "The textbook gave no number, since no bird was caught again."
    (none, :spotters) => result == "The spotters gave no number, since they saw no banded bird."
    (some(points), _) => result.ends_with(" would have scored {points}.")
  }

  (who, whose, excuse) = match source {
    :textbook => ("The textbook", "Its", "no bird was caught again")
    :spotters => ("The spotters", "Their", "they saw no banded bird")
  }

  (some(found), some(points)) = (estimates.estimate(game.days, source), game.points_of(source))
    else return "{who} gave no number, since {excuse}."

  "{who} said {found.best}. {whose} {range_words(found)} would have scored {points}."
}

// Only the top of a range is ever cut, since its bottom is at least the number banded.
fn range_words(found: Estimate) -> Text {
  cut = if found.high > largest_answer { ", cut to {largest_answer} to fit the form," } else { "" }
  "range of {found.low} to {found.high}{cut}"
}
