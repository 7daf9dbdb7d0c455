// Draws whichever form is open. A form goes away if another tab removes what it's about.
import ../logbook
import ./check_in { CheckIn, PickArrival }
import ./desk { Form }

pub view OpenForm(form: Form) {
  live teams = logbook.checkpoint.teams

  match form {
    :pick_arrival => <PickArrival/>
    :check_in(bib) => if @teams.get(bib) is some(team) { <CheckIn team={team}/> }
  }
}
