import widgets/toasts
import ./inquiry { Inquiry }
import ./notebook { Notebook }
import ./orders { Orders }
import ./portrait { Portrait }
import ./session
import ./stage { Stage }
import ./timeline
import ./words

view Page() {
  <main class="light">
    <header class="masthead">
      <Portrait plumage={:slate} bands={session.game.days.map(day => day.plan.band)}/>
      <hgroup>
        <h1>"The Official Pigeon Count"</h1>
        <p>
          "{words.town_name(session.game.town.number)} Council wants a number. The pigeons will not hold still."
        </p>
      </hgroup>
    </header>
    <Stage/>
    <div class="desk">
      <Orders/>
      if timeline.is_counted { <Inquiry/> } else { <Notebook/> }
    </div>
    <toasts.ToastList/>
  </main>
}
