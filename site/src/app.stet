import widgets/toasts
import ./orders { Orders }
import ./session
import ./stage { Stage }
import ./words

view Page() {
  <main class="light">
    <header class="masthead">
      <hgroup>
        <h1>"The Official Pigeon Count"</h1>
        <p>
          "{words.town_name(session.game.town.number)} Council wants a number. The pigeons will not hold still."
        </p>
      </hgroup>
    </header>
    <Stage/>
    <div class="desk">
      <Orders/>
    </div>
    <toasts.ToastList/>
  </main>
}
