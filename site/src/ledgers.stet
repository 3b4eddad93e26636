// The notebook's tables.
import fields
import extra/data_table
import ./rules/birds { Band }
import ./rules/catches { Day }
import ./rules/clues { ColorShare, Suggestion }
import ./rules/estimates
import ./rules/spotters { Watch }
import ./swatch { Swatch }
import ./table_columns { number_column, text_column }
import ./words

data DayRow { day: Text, band: Band, caught: Int, again: Int, estimate: Text }
DayRow is fields.Fields

fn day_row(days: [Day], index: Int) -> DayRow {
  day = days[index]
  DayRow {
    day: words.weekdays[index],
    band: day.plan.band,
    caught: day.captures.size,
    again: catches.recapture_count([day]),
    estimate: estimates.estimate(days[..=index], :textbook).map(found => "{found.best}") else "–",
  }
}

pub view DayLedger(days: List<Day>) {
  live columns = [
    text_column("day", "Day"),
    number_column("caught", "Caught"),
    number_column("again", "Again"),
    number_column("estimate", "Textbook"),
  ]
  live rows = List.filled_by(days.size, i => day_row(days, i))
  live table = data_table.table(@rows, row => row.day, @columns)

  <data_table.Table table={@table} label="Catches by day" cards={false}>
    view cell(row, field) {
      if field == "day" { <Swatch band={row.band}/> }
      " {@table.cell_text(row, field)}"
    }
  </data_table.Table>
}

data ColorRow { band: Band, wearers: Int, caught_since: Text, share: Text, suggests: Text }
ColorRow is fields.Fields

fn color_row(days: [Day], color: ColorShare) -> ColorRow {
  is_new = color.later_catches == 0
  ColorRow {
    band: color.band,
    wearers: color.wearers,
    caught_since: if is_new { "–" } else { "{color.recaptures} of {color.later_catches}" },
    share: if is_new { "–" } else { words.percent(color.recaptures, color.later_catches) },
    suggests: color.suggests(days).map(starred) else "–",
  }
}

fn starred(found: Suggestion) -> Text {
  if found.raised_from is none { "{found.total}" } else { "{found.total}*" }
}

fn ratio_if_raised(days: [Day], color: ColorShare) -> Text? {
  "{color.band.name} {try color.suggests(days)?.raised_from}"
}

pub view ColorLedger(days: List<Day>) {
  live columns = [
    text_column("band", "Color"),
    number_column("wearers", "Worn by"),
    number_column("caught_since", "Caught since"),
    number_column("share", "Share"),
    number_column("suggests", "Suggests"),
  ]
  live colors = clues.color_shares(days)
  live rows = @colors.map(color => color_row(days, color))
  live raised = @colors.filter_map(color => ratio_if_raised(days, color))
  live table = data_table.table(@rows, row => row.band.name, @columns)

  <data_table.Table
    table={@table}
    class="colors"
    label="Catches by color"
    empty="No bird has a band yet."
    cards={false}
  >
    view cell(row, field) {
      if field == "band" {
        <span aria-hidden="true"><Swatch band={row.band}/></span>
        " {row.band.title}"
      } else {
        {@table.cell_text(row, field)}
      }
    }
  </data_table.Table>
  if not @raised.is_empty() {
    <p class="hint" id="raised">
      "* Raised to the number banded. By the ratio alone: {@raised.join(", ")}."
    </p>
  }
  <p class="hint">
    "“Suggests” is the town's total by that color alone. If 40 birds wear it and it's on 10 of the 50 caught since, that's 40 times 50, divided by 10, or 200 birds. There's no total until one that wears it is caught again. If the colors give different totals, the flocks may not be mixing. Using a color again restarts its share and its total."
  </p>
}

data WatchRow { day: Text, square: Text, seen: Int, banded: Int }
WatchRow is fields.Fields

fn watch_row(watch: Watch) -> WatchRow {
  WatchRow {
    day: words.weekdays[watch.day],
    square: watch.square.title,
    seen: watch.seen,
    banded: watch.banded,
  }
}

pub view WatchLedger(days: List<Day>) {
  live columns = [
    text_column("day", "Day"),
    text_column("square", "Square"),
    number_column("seen", "Seen"),
    number_column("banded", "Banded"),
  ]
  live rows = spotters.watches(days).map(watch_row)
  live table = data_table.table(@rows, row => "{row.day} {row.square}", @columns)

  <data_table.Table
    table={@table}
    label="Watches"
    empty="No spotter has gone out yet."
    cards={false}
  />
}
