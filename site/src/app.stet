import widgets/toasts
import ./address
import ./calendar { Calendar }
import ./counts { CountList, CountsButton }
import ./draft
import ./handbook { Handbook, Trick }
import ./inquiry { Inquiry }
import ./notebook { Notebook }
import ./orders { Orders }
import ./portrait { Portrait }
import ./rules/career
import ./saving
import ./session
import ./stage { Stage }
import ./timeline
import ./words

// No handler, now or later, saves anything but a day's plan or a report.
claim never uses Storage.set except [draft.spring_traps, session.file_report]

live scores = career.scores(saving.career)

view Page() {
  var shows_counts = false
  var shows_handbook = false

  <main class="light">
    <header class="masthead">
      <Portrait plumage={:slate} bands={session.game.days.map(day => day.plan.band)}/>
      <hgroup>
        <h1>"The Official Pigeon Count"</h1>
        <p>
          "Town {address.number}: {words.town_name(address.number)} Council wants a number. "
          "The pigeons will not hold still."
        </p>
      </hgroup>
      <div class="errands">
        <Career/>
        <CountsButton on.open={@shows_counts = true}/>
        <button class="small" on.click={@shows_handbook = true}>"How to play"</button>
        <button class="small" on.click={address.visit_new_town()}>"New town"</button>
      </div>
    </header>
    <Stage/>
    <div class="desk">
      <Calendar/>
      <Orders key={address.number}/>
      if timeline.is_counted {
        <Inquiry/>
      } else if session.game.days.is_empty() {
        <section class="paper"><Trick/></section>
      } else {
        <Notebook/>
      }
    </div>
    if @shows_counts { <CountList on.close={@shows_counts = false}/> }
    if @shows_handbook { <Handbook on.close={@shows_handbook = false}/> }
    <toasts.ToastList/>
  </main>
}

view Career() {
  // A new best score would spoil the parade's ending.
  if timeline.is_counting { return }

  best = @scores.max() else return

  <span class="muted" id="career">
    "{@scores.size.with_noun("town", "towns")} counted, best {best}"
  </span>
}
