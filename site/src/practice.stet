// A made-up night at McGrath, which the page shows until a real log has been started.
import ./rules/checkpoint { Checkpoint, Place }
import ./rules/race { Bib, Minute, Rest, Rules, Taken }
import ./rules/report { Heard, facts }
import ./rules/stop { Departure, Dog, DogCount, Stop, WakeUp }
import ./rules/team { Radioed }
import ./rules/visits { all_visits }

const mushers: List<Text> = [
  "Ada Kalluk", "Tor Eriksen", "June Ambrose", "Wes Tallman", "Ingrid Moe", "Sam Nickoli",
  "Marta Reyes", "Eli Sandvik", "Noor Hadley", "Cal Pitka", "Bea Lindqvist", "Otto Brandt",
  "Lena Demoski", "Hank Oyama", "Fay Whitlock", "Ravi Stone",
]

// Every time below is a number of minutes before `now`.
type Night { now: Minute, checkpoint: Checkpoint }

pub fn night(now: Minute) -> Checkpoint {
  place = Place { name: "McGrath", previous: "Nikolai", miles: 48 }
  var night = Night { now, checkpoint: Checkpoint(place, Rules { last_bib: mushers.size }) }
  night.play() catch _ { panic("the practice night breaks a rule") }
  night.checkpoint
}

fn Night.play(edit self) {
  for i, musher in mushers { @checkpoint.add_team(i + 1, musher) }

  @arrive(3, ago: 1414, run: 352, dogs: 16, declared: :long)
  @drop_dog(3, "Pepper", "Sore wrist")
  @ask_to_be_woken(3, ago: 2, place: "Community hall, by the stove")

  @arrive(1, ago: 905, run: 344, dogs: 16, declared: none)
  @leave(1, ago: 897, dogs: 16)

  @arrive(7, ago: 760, run: 371, dogs: 15, declared: :long)
  @ask_to_be_woken(7, ago: -610, place: "School gym")

  @arrive(2, ago: 590, run: 358, dogs: 14, declared: :short)
  @drop_dog(2, "Juniper", "Tired")

  @checkpoint.heard = Heard { at: @now - 360, facts: facts(all_visits(@checkpoint)) }

  @leave(2, ago: 122, dogs: 13)

  @arrive(5, ago: 335, run: 380, dogs: 16, declared: :short)
  @drop_dog(5, "Bandit", "Sore shoulder")
  @ask_to_be_woken(5, ago: -85, place: "Church, back pew")

  @arrive(4, ago: 48, run: 366, dogs: 14, declared: none)

  @radio(6, ago: 348, dogs: 15)
  @radio(9, ago: 262, dogs: 16)
  @radio(8, ago: 151, dogs: 14)
  @radio(12, ago: 44, dogs: 16)
  @checkpoint.change_team(12, team => team.correct_earlier_rests(Taken { long: true }))
}

fn Night.radio(edit self, bib: Bib, ago: Int, dogs: DogCount) {
  radioed = Radioed { left_at: @now - ago, dogs }
  @checkpoint.change_team(bib, team => team.put_on_trail(radioed, Taken {}))
}

fn Night.arrive(edit self, bib: Bib, ago: Int, run: Int, dogs: DogCount, declared: Rest?) {
  @radio(bib, ago: ago + run, dogs: dogs)
  stop = Stop(@now - ago, dogs, declared: declared)
  @checkpoint.change_team(bib, team => team.arrive(stop))
}

fn Night.drop_dog(edit self, bib: Bib, name: Str, reason: Str) {
  @checkpoint.change_stop(bib, 0, stop => stop.drop_dog(Dog { name, reason }))
}

fn Night.ask_to_be_woken(edit self, bib: Bib, ago: Int, place: Str) {
  wake_up = WakeUp { at: @now - ago, place }
  @checkpoint.change_stop(bib, 0, stop => stop.wake_up = wake_up)
}

fn Night.leave(edit self, bib: Bib, ago: Int, dogs: DogCount) {
  departure = Departure { at: @now - ago, dogs }
  @checkpoint.change_stop(bib, 0, stop => stop.leave(departure))
}
