// The list that leads back to each saved count.
import fields
import extra/data_table
import widgets/dialog { Dialog }
import ./address
import ./rules/census { week_length }
import ./rules/listing { Count }
import ./rules/town { TownNumber }
import ./saving
import ./table_columns { number_column, text_column }
import ./timeline
import ./words

live parading: TownNumber? = if timeline.is_counting { address.number } else { none }
live saved_counts = listing.counts(saving.career, @parading)

pub view CountsButton(on.open) {
  live unfinished = @saved_counts.count(count => count.standing is :unfinished(_))

  if @saved_counts.is_empty() { return }

  <button class="small" id="your-counts" on.click={on.open()}>
    if @unfinished > 0 {
      "Your counts ({@unfinished.with_commas()} unfinished)"
    } else {
      "Your counts"
    }
  </button>
}

data CountRow { name: Text, number: TownNumber, progress: Text, outcome: Text }
CountRow is fields.Fields

fn count_row(count: Count) -> CountRow {
  (progress, outcome) = match count.standing {
    :unfinished(days) => ("{days} of {week_length} days", "")
    :in_parade(report) => ("{report.low} to {report.high}", "Being counted")
    :judged(report, birds, points) =>
      ("{report.low} to {report.high}", "{birds} birds, {points.with_noun("point", "points")}")
  }

  CountRow { name: words.town_name(count.number), number: count.number, progress, outcome }
}

pub view CountList(on.close) {
  live columns = [
    text_column("name", "Town"),
    number_column("progress", "Your count"),
  ]
  live rows = @saved_counts.map(count_row)
  live table = data_table.table(@rows, row => "{row.number}", @columns, is_paged: false)

  fn choose(number: TownNumber) {
    address.visit(number)
    on.close()
  }

  <Dialog class="counts" aria-label="Your counts" on.close={on.close()}>
    <header>
      <h2>"Your counts"</h2>
      <button class="small" on.click={on.close()}>"Close"</button>
    </header>
    <data_table.Table
      class="towns"
      table={@table}
      label="Saved counts"
      empty="Nothing is saved."
      cards={false}
    >
      view cell(row, field) {
        if field == "name" {
          <button class="plain row-link" id="count-{row.number}" on.click={choose(row.number)}>
            <b>{row.name}</b> " " <small>"Town {row.number}"</small>
          </button>
        } else {
          "{row.progress} " <small>{row.outcome}</small>
        }
      }
    </data_table.Table>
  </Dialog>
}
