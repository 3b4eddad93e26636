// The key to the parade, which also shows what led the textbook astray.
import extra/data_table
import ./parade_order
import ./rules/catches
import ./rules/census { Census }
import ./rules/roll_call { Group, Sorting }
import ./rules/squares { Square }
import ./session
import ./table_columns { number_column, text_column }
import ./words { percent }

pub view Inquiry() {
  live columns = [
    text_column("group", "Group"),
    number_column("birds", "Birds"),
    number_column("banded", "Banded"),
    number_column("recaptures", "Recaptures"),
  ]
  live rows = roll_call.headcounts(session.game.town.birds, parade_order.sorting)
  live table = data_table.table(@rows, row => row.group.name, @columns)

  <section class="paper" aria-label="Who was out there">
    <div class="segmented" role="group" aria-label="Line the birds up">
      for sorting in Sorting.all {
        <button
          aria-pressed={parade_order.sorting == sorting}
          on.click={parade_order.choose(sorting)}
        >
          {sorting.title}
        </button>
      }
    </div>
    <data_table.Table table={@table} label="The parade, by group" cards={false}>
      view cell(row, field) {
        if field == "group" {
          <span class="tile" style.background-color={row.group.color}>{row.group.title}</span>
        } else {
          {@table.cell_text(row, field)}
        }
      }
    </data_table.Table>
    <ul id="findings">
      for finding in findings(session.game) { <li>{finding}</li> }
    </ul>
    <p class="hint">"The textbook assumes that every bird is as easy to catch as any other."</p>
  </section>
}

fn findings(game: Census) -> List<Text> {
  var found = List<Text>()
  recaptures = catches.recapture_count(game.days)
  if recaptures > 0 {
    for group in [Group.greedy, Group.wary] {
      count = roll_call.headcount(game.town.birds, group)
      of_town = percent(count.birds, game.town.birds.size)
      of_recaptures = percent(count.recaptures, recaptures)
      found.push("{group.title} birds: {of_town} of the town, {of_recaptures} of recaptures.")
    }
  }

  tried = Set.of(game.days.flat_map(day => day.plan.baited)).size
  found.push("You tried {tried} of the {Square.all.size} squares.")
  found
}
