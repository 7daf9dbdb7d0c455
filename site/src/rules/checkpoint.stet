// The whole log: where it's kept, the rules that it's kept by, and the teams.
import json { Json }
import ./claims/outcome { is_team_after_sheet }
import ./cleared_flags { ClearedFlag }
import ./paste { follow_sheet }
import ./race { Bib, Minute, Rules }
import ./refusal { Refusal }
import ./report { Heard }
import ./sheet { Sheet }
import ./stop { Stop }
import ./tally { tally }
import ./team { Team }

pub const max_miles = 300
pub const max_speed = 25

pub type Miles = Int where 1 <= it <= max_miles
pub type MilesAnHour = Int where 1 <= it <= max_speed

// The village, and the leg of the trail that leads to it.
pub data Place { name: Text, previous: Text, miles: Miles, usual_speed: MilesAnHour = 8 }

pub type Checkpoint {
  pub place: Place,
  pub readonly rules: Rules,
  pub readonly teams: Map<Bib, Team> = Map(),
  pub heard: Heard? = none,
  // Oldest first. Other files can only add to these.
  pub readonly cleared_flags: List<ClearedFlag> = [],
  // The time in the heading of the latest sheet that was pasted.
  pub readonly last_sheet_at: Minute? = none,
}
  // No bib is used twice, and no team starts after the one that adjustments are counted from.
  claim every bib, team in @teams { team.bib == bib and bib <= @rules.last_bib }

pub Checkpoint is Json { is_saved = true }

pub fn Checkpoint.new(place: Place, rules: Rules) -> Checkpoint { Checkpoint { place, rules } }

pub fn Checkpoint.teams_by_bib(self) -> List<Team> {
  claim is_permutation(result, @teams.values())
  claim every later in 0..result.size {
    every earlier in 0..later { result[earlier].bib < result[later].bib }
  }

  @teams.values().sorted_by(team => team.bib)
}

// A number from a sheet may not be a bib at all.
pub fn Checkpoint.team_with(self, number: Int) -> read Team? { @teams.get(try Bib.of(number)) }

pub fn Checkpoint.set_rules(edit self, rules: Rules) {
  if @teams.any((bib, _) => bib > rules.last_bib) {
    highest = @teams.keys().max() else panic("a team was just found")
    fail Refusal.past_last_bib(highest, rules.last_bib)
  }

  @rules = rules
}

pub fn Checkpoint.add_cleared_flags(edit self, records: [ClearedFlag]) {
  @cleared_flags.extend(records)
}

pub fn Checkpoint.add_team(edit self, bib: Bib, musher: Str) {
  if @teams.has(bib) { fail Refusal.bib_taken(bib) }
  if bib > @rules.last_bib { fail Refusal.past_last_bib(bib, @rules.last_bib) }
  @teams[bib] = Team(bib, musher)
}

// A team that has been here stays in the log, or its dogs and its flags would go with it.
pub fn Checkpoint.remove_team(edit self, bib: Bib) {
  claim every other, team in old @teams { team.stops.is_empty() or @teams.get(other) == team }

  team = @teams.get(bib) else fail Refusal.no_such_entry
  if not team.stops.is_empty() { fail Refusal.has_stops }
  _ = @teams.swap_remove(bib)
}

// An older sheet would put back what a newer one has corrected.
pub fn Checkpoint.has_sheet_after(self, at: Minute) -> Bool {
  @last_sheet_at is some(last) and last > at
}

pub fn Checkpoint.paste(edit self, sheet: Sheet) {
  claim fails == (old self).has_sheet_after(sheet.at)
  claim if fails { identical(self, old self) }
  claim if succeeds {
    identical(self, Checkpoint { ..old self, teams: @teams, last_sheet_at: sheet.at })
  }

  claim @teams.keys() == old @teams.keys()
  claim tally(self) == tally(old self)
  claim if succeeds {
    every bib, team in old @teams {
      @teams.get(bib) is some(after) and is_team_after_sheet(sheet, team, after)
    }
  }

  if @has_sheet_after(sheet.at) { fail Refusal.older_sheet }
  for _, edit team in @teams { follow_sheet(edit team, sheet) }

  @last_sheet_at = sheet.at
}

// Changes one team. If the change is refused partway through, none of it is kept.
pub fn Checkpoint.change_team(edit self, bib: Bib, change: fn(edit Team) fails Refusal) {
  claim if fails { identical(self, old self) }
  claim every other, team in old @teams { other == bib or @teams.get(other) == team }

  var team = copy @teams.get(bib) else fail Refusal.no_such_entry
  change(edit team)
  if team.bib != bib { panic("a change gave a team another bib") }
  @teams[bib] = team
}

pub fn Checkpoint.change_stop(
  edit self,
  bib: Bib,
  index: Size,
  change: fn(edit Stop) fails Refusal,
) {
  @change_team(bib, team => team.change_stop(index, change))
}
