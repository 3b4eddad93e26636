// The form on which the player gives the council a range.
import widgets/range_slider { Range, Slider }
import ./rules/catches
import ./rules/scoring { Answer, Report, largest_answer }
import ./session

pub view ReportForm(on.close) {
  live banded = catches.banded_count(session.game.days)

  // The fields may be blank or out of order while they're typed in, which the slider can't be.
  var low: Answer? = @banded.clamp(1, largest_answer)
  var high: Answer? = largest_answer
  var slid = Range { low: @low else 1, high: largest_answer }
  var before_slide = @slid
  live report = Report.between(@low, @high)

  fn follow_fields() {
    if @report is some(typed) { @slid = Range { low: typed.low, high: typed.high } }
    @before_slide = @slid
  }

  // The thumb that stayed put may not show what's been typed in its field.
  fn follow_slider() {
    if @slid.low != @before_slide.low { @low = Answer.of(@slid.low) }
    if @slid.high != @before_slide.high { @high = Answer.of(@slid.high) }
    follow_fields()
  }

  fn submit() {
    session.file_report(@report else return)
    on.close()
  }

  <form class="paper orders" on.submit={submit()}>
    <h2>"Your report to the council"</h2>
    <p>"How many pigeons are there? A narrower range earns more, but a miss earns nothing."</p>
    <div class="ends" on.input={follow_fields()}>
      <label>
        "At least"
        <input
          inputmode="numeric"
          value={edit @low}
          on.keydown.enter.prevent={Window.focus("at-most")}
        />
      </label>
      <label>"At most" <input id="at-most" inputmode="numeric" value={edit @high}/></label>
    </div>
    // Enter on a thumb would file the report before its other end had been set.
    <Slider
      aria-label="Your range"
      min={1}
      max={largest_answer}
      value={edit @slid}
      on.input={follow_slider()}
      on.keydown={if event.key == "Enter" { event.prevent_default() }}
    />
    <p id="stake" role="status">
      match @report {
        none => "Give two numbers from 1 to {largest_answer}, with the smaller first."
        some(range) if range.high < @banded => <span class="danger">
          "That can't be right. You've banded {@banded} yourself."
        </span>
        some(range) => {
          "Worth " <b>{range.stake().with_noun("point", "points")}</b> " if you're right."
        }
      }
    </p>
    <footer>
      // A report is final, so the double click that opened this form mustn't also file it.
      <button
        class="primary"
        disabled={@report is none}
        on.click={if event.click_count > 1 { event.prevent_default() }}
      >
        "File the report"
      </button>
      <button type="button" class="ghost" on.click={on.close()}>"Not yet"</button>
    </footer>
  </form>
}
