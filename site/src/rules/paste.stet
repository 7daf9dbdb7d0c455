// What a sheet from the previous checkpoint does to a team here.
import ./change { put_on_trail, take_off_trail }
import ./outcome { is_team_after_sheet }
import ./sheet { Sheet }
import ./team { Radioed, Team }

// A team that was radioed out after the sheet was written has left its line behind.
pub fn is_out_of_date(sheet: Sheet, team: Team) -> Bool {
  team.radioed is some(radioed) and radioed.left_at > sheet.at
}

pub fn follow_sheet(edit team: Team, sheet: Sheet) {
  claim is_team_after_sheet(sheet, old team, team)

  line = sheet.lines.get(team.bib) else return
  if is_out_of_date(sheet, team) { return }

  // The rests that an earlier departure noted go with it, which leaves those from the roster. One
  // that was unticked with that departure doesn't come back.
  if team.stops.is_empty() and team.radioed is not none {
    still_ticked = copy team.taken_earlier
    take_off_trail(edit team)
    team.taken_earlier.keep_only(still_ticked)
  }

  if line is :out(departure, had) {
    var taken = copy team.taken_earlier
    taken.add_all(had)
    put_on_trail(edit team, Radioed { left_at: departure.at, dogs: departure.dogs }, taken)
  }
}

pub fn after_sheet(take team: Team, sheet: Sheet) -> Team {
  follow_sheet(edit team, sheet)
  team
}
