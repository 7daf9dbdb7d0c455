// Everything that can be done to a log. A form makes one of these, and changes nothing itself.
import ./checkpoint { Checkpoint }
import ./race { Bib, Taken }
import ./stop { Stop }

pub type Change = | arrive(bib: Bib, stop: Stop, taken_earlier: Taken)

pub fn Change.apply(self, edit log: Checkpoint) {
  claim if fails { identical(log, old log) }

  match self {
    :arrive(bib, stop, taken_earlier) => log.change_team(bib, team => {
      team.arrive(stop)
      team.taken_earlier = taken_earlier
    })
  }
}
