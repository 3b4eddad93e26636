// The truth, and how the player and the textbook each did.
import browser
import widgets/toasts
import ./rules/census { Census }
import ./rules/scoring { Report, largest_answer }
import ./rules/spotters
import ./rules/textbook { Estimate }
import ./session
import ./words

pub view Verdict() {
  game = session.game
  report = game.report else return
  points = game.points() else return
  truth = game.town.birds.size

  <section class="paper orders" id="verdict" tabindex="-1" autofocus>
    <h2>"There are {truth} pigeons."</h2>
    <p class="stamp" class.missed={points == 0}>
      <b id="points">{points.with_noun("point", "points")}</b>
      <span id="rank">{scoring.rank(points)}</span>
    </p>
    <p id="yours">"You said {report.low} to {report.high}, {outcome(report, truth)}."</p>
    <p id="textbooks">{textbook_outcome(game)}</p>
    if spotters.went_out(game.days) { <p id="spotters">{spotters_outcome(game)}</p> }
    <footer>
      <button class="primary" on.click={session.visit_new_town()}>"Count another town"</button>
      <button on.click={await copy_challenge(points)}>"Challenge a friend"</button>
    </footer>
  </section>
}

fn copy_challenge(points: Int) {
  link = "{window.location.origin}{window.location.pathname}?town={session.number}"
  boast = "I scored {points} counting the pigeons of {words.town_name(session.number)}."
  if await Clipboard.write("{boast} Your turn: {link}") {
    toasts.show("Copied a link to this town.", kind: :success)
  } else {
    toasts.show("Send them this link: {link}", duration: 0s)
  }
}

fn outcome(report: Report, truth: Int) -> Text {
  if truth < report.low { return "which is {report.low - truth} too high" }
  if truth > report.high { return "which is {truth - report.high} too low" }
  "and you were right"
}

fn textbook_outcome(game: Census) -> Text {
  // The sentence gives the textbook's own points, and no others.
  claim match game.textbook_points() {
    none => result == "The textbook gave no number, since no bird was caught again."
    some(points) => result.ends_with(" would have scored {points}.")
  }

  (some(found), some(points)) = (textbook.estimate(game.days), game.textbook_points())
    else return "The textbook gave no number, since no bird was caught again."

  "The textbook said {found.best}. Its {range_words(found)} would have scored {points}."
}

fn spotters_outcome(game: Census) -> Text {
  claim match game.spotters_points() {
    none => result == "The spotters gave no number, since they saw no banded bird."
    some(points) => result.ends_with(" would have scored {points}.")
  }

  (some(found), some(points)) = (spotters.estimate(game.days), game.spotters_points())
    else return "The spotters gave no number, since they saw no banded bird."

  "The spotters said {found.best}. Their {range_words(found)} would have scored {points}."
}

// Only the top of a range is ever cut, since its bottom is at least the number banded.
fn range_words(found: Estimate) -> Text {
  cut = if found.high > largest_answer { ", cut to {largest_answer} to fit the form," } else { "" }
  "range of {found.low} to {found.high}{cut}"
}
