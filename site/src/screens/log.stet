// Every stop that has been made here, as a table.
import browser
import icons { Icon }
import extra/data_table { DataTable, actions_column, column }
import ../forms/desk
import ../logbook
import ../wall_clock { span, when }
import ./cleared_list { ClearedList }
import ./log_rows { Row, csv_of, row_of }

pub view LogTable() {
  live rows = logbook.visits.map(visit => row_of(logbook.checkpoint.rules, visit))
  live columns = [
    column("bib", "Bib", cell_class: "card-top"),
    column("musher", "Musher", cell_class: "card-top wrap"),
    column("time_in", "In", searchable: false),
    column("time_out", "Out", searchable: false),
    column("dogs_in", "Dogs", searchable: false),
    column("dropped", "Dropped", cell_class: "wrap"),
    column("stay", "Stay", searchable: false),
    column("rest", "Rest", searchable: false),
    column("remark", "Remark"),
    actions_column("Change"),
  ]
  live table = data_table.table(@rows, row => row.id, @columns, default_sort: "-time_in")

  fn download() {
    text = csv_of(@rows.sorted_by(row => row.time_in))
    Files.download(File([text], "{logbook.checkpoint.place.name} log.csv"))
  }

  <h1>"The log"</h1>
  <DataTable table={@table} label="Stops" empty="No team has come in yet.">
    view buttons() {
      <button on.click={download()}><Icon name={icons.download}/>"Download as CSV"</button>
    }
    view cell(row, field) {
      match field {
        "time_in" => "{when(row.time_in, logbook.now)}"
        "time_out" => if row.time_out is some(at) { {when(at, logbook.now)} }
        "dogs_in" => "{row.dogs_in} in{row.dogs_out.map(dogs => ", {dogs} out") else ""}"
        "stay" => if row.stay is some(minutes) { {span(minutes)} }
        "rest" => <RestAndPenalty row={row}/>
        "remark" => <Remark row={row}/>
        "actions" => <button
          class="ghost icon"
          aria-label="Change bib {row.bib}'s stop of {when(row.time_in, logbook.now)}"
          on.click={desk.open(:about_stop(:correct, row.id))}
        >
          <Icon name={icons.pencil}/>
        </button>
        else => "{@table.cell_text(row, field)}"
      }
    }
  </DataTable>
  <ClearedList/>
}

// A column of its own for the penalty would push the Change buttons off a laptop's screen.
view RestAndPenalty(row: Row) {
  if row.penalty is some(minutes) {
    <div>
      if not row.rest.is_empty() { <div>{row.rest}</div> }
      <div>"{span(minutes)} penalty"</div>
    </div>
  } else {
    {row.rest}
  }
}

view Remark(row: Row) {
  if row.minutes_early > 0 {
    <span class="badge danger"><Icon name={icons.flag}/>{row.remark}</span>
  } else {
    {row.remark}
  }
}
