// Each team, with its starting adjustment and the rests that it still owes.
import fields { Fields }
import icons { Icon }
import extra/data_table { actions_column, column }
import ../forms/desk
import ../logbook
import ../rules/race { Bib, Rest, Rules }
import ../rules/rests { taken_before }
import ../rules/team { Team }
import ../wall_clock { span }

data Row { bib: Bib, musher: Text, adjustment: Int, is_served: Bool, owed: Text }
Row is Fields

fn row_of(rules: Rules, team: Team) -> Row {
  taken = taken_before(rules, team, team.stops.size)
  owed = Rest.all.filter(rest => not taken.has(rest)).map(rest => "{rules.hours(rest)} h")
  Row {
    bib: team.bib,
    musher: team.musher,
    adjustment: rules.adjustment(team.bib),
    is_served: taken.long,
    owed: if owed.is_empty() { "None" } else { owed.join(" and ") },
  }
}

pub view RosterTable() {
  live rows = logbook.checkpoint.teams_by_bib().map(team => row_of(logbook.checkpoint.rules, team))
  live columns = [
    column("bib", "Bib", cell_class: "card-top"),
    column("musher", "Musher", cell_class: "card-top"),
    column("adjustment", "Start adjustment"),
    column("owed", "Rests owed"),
    actions_column("Change"),
  ]
  live table = data_table.table(@rows, row => "{row.bib}", @columns, default_sort: "bib")

  <data_table.Table table={@table} label="Teams" empty="The roster is empty.">
    view cell(row, field) {
      match field {
        "adjustment" => if row.is_served {
          "{span(row.adjustment)}, served"
        } else {
          "{span(row.adjustment)}"
        }
        "actions" => <button
          class="ghost icon"
          aria-label="Change team {row.bib}"
          on.click={desk.open(:change_team(row.bib))}
        >
          <Icon name={icons.pencil}/>
        </button>
        else => "{@table.cell_text(row, field)}"
      }
    }
  </data_table.Table>
  <data_table.Footer table={@table}/>
}
