// What a sheet from the previous checkpoint does to a team here.
import ./claims/outcome { is_team_after_sheet }
import ./sheet { Sheet }
import ./team { Radioed, Team }

// A team that was radioed out after the sheet was written has left its line behind.
pub fn is_out_of_date(sheet: Sheet, team: Team) -> Bool {
  team.radioed is some(radioed) and radioed.left_at > sheet.at
}

pub fn follow_sheet(edit team: Team, sheet: Sheet) {
  claim is_team_after_sheet(sheet, old team, team)

  line = sheet.lines.get(team.bib) else return
  if is_out_of_date(sheet, team) { return }
  match line {
    :out(out, had) => team.put_on_trail_by_sheet(Radioed { left_at: out.at, dogs: out.dogs }, had)
    :here | :scratched => team.take_off_trail_by_sheet()
  }
}

pub fn after_sheet(take team: Team, sheet: Sheet) -> Team {
  follow_sheet(edit team, sheet)
  team
}
