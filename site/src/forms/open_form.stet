// Draws whichever form is open. A form goes away if another tab removes what it's about.
import ../logbook
import ./change_settings { ChangeSettings }
import ./check_in { CheckIn, PickArrival }
import ./check_out { CheckOut, PickDeparture }
import ./correct { Correct }
import ./desk { Form }
import ./drop_dog { DropDog }
import ./paste_sheet { PasteSheet }
import ./radioed { PickRadioed, RadioedDeparture }
import ./start_log { StartLog }
import ./teams { AddTeams, ChangeTeam }
import ./wake_up { AskToBeWoken }

pub view OpenForm(form: Form) {
  live teams = logbook.checkpoint.teams

  match form {
    :start_log => <StartLog/>
    :change_settings => <ChangeSettings/>
    :add_teams => <AddTeams/>
    :change_team(bib) => if @teams.get(bib) is some(team) { <ChangeTeam team={team}/> }
    :pick_radioed => <PickRadioed/>
    :radioed(bib) => if @teams.get(bib) is some(team) { <RadioedDeparture team={team}/> }
    :paste_sheet => <PasteSheet/>
    :pick_arrival => <PickArrival/>
    :check_in(bib) => if @teams.get(bib) is some(team) { <CheckIn team={team}/> }
    :pick_departure => <PickDeparture/>
    :about_stop(kind, id) => if logbook.visits.first_where(it => it.id() == id) is some(visit) {
      match kind {
        :check_out => <CheckOut visit={visit}/>
        :wake_up => <AskToBeWoken visit={visit}/>
        :correct => if @teams.get(visit.bib) is some(team) { <Correct team={team} visit={visit}/> }
        :drop_dog => <DropDog visit={visit}/>
      }
    }
  }
}
