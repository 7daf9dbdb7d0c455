// The claims stop at the log in memory. These follow it into saved text and back, since a reload or
// a backup mustn't alter a flag or a count either.
import json
import ./fixtures { takotna }
import ./race { Rest }
import ./report { unheard }
import ./stop { Penalty }
import ./team { Team }
import ./visits { all_visits, early_departures }

type TeamNumber = Int where 1 <= it <= 2
type Pause = Int where 0 <= it <= 150

type Step =
  | radio(Taken)
  | arrive(Rest?)
  | drop_dog(name: Text)
  | fly_out
  | ask_to_be_woken
  | scratch
  | penalize(Penalty)
  | leave
  | report
  | paste(Taken)

// The change that a form would send for this step, if it has anything to send.
fn change_for(step: Step, log: Checkpoint, bib: Bib, now: Minute) -> Change? {
  team = try log.teams.get(bib)
  index = max(team.stops.size - 1, 0)
  match step {
    :radio(taken) => :radio(bib, Radioed { left_at: now, dogs: 4 }, taken)
    :arrive(declared) => :arrive(bib, Stop(now, 4, declared: declared), team.taken_earlier)
    :drop_dog(name) => :drop_dog(bib, index, Dog { name, reason: "Tired" })
    :fly_out => :fly_out(bib, index, 0, now)
    :ask_to_be_woken => :set_wake_up(bib, index, WakeUp { at: now + 30, place: "Gym" })
    :scratch => {
      was = try team.stops.last()
      var scratched = copy was
      scratched.has_scratched = true
      :correct(bib, index, was, scratched)
    }
    :penalize(minutes) => {
      was = try team.stops.last()
      var penalized = copy was
      penalized.penalty = minutes
      :correct(bib, index, was, penalized)
    }
    :leave => :leave(bib, index, Departure { at: now, dogs: try team.expected_dogs() }, [])
    :report => :report(Reading { at: now, log })
    :paste(had) => :paste(Sheet {
      at: now,
      lines: Map.of_pairs([(bib, :out(Departure { at: now, dogs: 4 }, had))]),
    })
  }
}

test "a log reads back as it was saved" (required_here: Rest?, steps: [(TeamNumber, Pause, Step)]) {
  rules = Rules { long_hours: 2, short_hours: 1, required_here, start_gap: 3, last_bib: 5 }
  var log = Checkpoint(Place { ..takotna, usual_speed: 7 }, rules), now: Minute = 30_000_000
  for bib in 1..=2 { log.add_team(bib, "Åse “{bib}”") }
  for (bib, pause, step) in steps {
    now += pause
    change = change_for(step, log, bib, now) else continue
    change.apply(edit log, now) catch _ { continue }
    expect json.try_decode<Checkpoint>(json.encode(log)) == log
  }
}

// Bib 1 left a minute before the end of its long rest and adjustment, and has turned back.
const backup = `
  {"place":{"name":"Takotna","previous":"McGrath","miles":18,"usual_speed":8},
  "rules":{"long_hours":24,"short_hours":8,"start_gap":2,"last_bib":11},
  "teams":[[1,{"bib":1,"musher":"Ada","taken_earlier":{"long":false,"short":true},"stops":[
    {"arrived_at":1000,"dogs_in":14,"dropped":[{"name":"Moose","reason":""}],
      "departure":{"at":2459,"dogs":13},"declared":"long","has_scratched":false},
    {"arrived_at":2500,"dogs_in":13,"dropped":[],"has_scratched":false}]}]],
  "heard":{"at":2460,"facts":[
    {"bib":1,"what":{"came_in":[1000,14]}},{"bib":1,"what":{"held":["long",2460]}},
    {"bib":1,"what":{"dropped":["Moose",""]}},{"bib":1,"what":{"went_out":[2459,13,1]}}]}}
  `

test "a backup from an earlier release keeps its flag, and what headquarters has heard" {
  log = json.decode<Checkpoint>(backup)
  expect early_departures(all_visits(log)).map(it => (it.id(), it.ruling.minutes_early))
    == [("1-0", 1)]
  expect log.cleared_flags == [] and log.last_sheet_at is none
  expect all_visits(log).map(it => it.stop.penalty) == [0, 0]
  expect unheard(log).withdrawn == []
  expect unheard(log).added.map(it => it.what) == [:came_in(2500, 13)]
}

// Ada's tick hides a declared rest. Tor's tick on the roster was taken off in the radioed form.
const backup_with_hidden_rests = `
  {"place":{"name":"Takotna","previous":"McGrath","miles":18,"usual_speed":8},
  "rules":{"long_hours":24,"short_hours":8,"start_gap":2,"last_bib":2},
  "teams":[[1,{"bib":1,"musher":"Ada","taken_earlier":{"long":true,"short":false},"stops":[
    {"arrived_at":1000,"dogs_in":14,"dropped":[],"declared":"long","has_scratched":false,
      "wake_up":{"at":2700,"place":""}}]}],
  [2,{"bib":2,"musher":"Tor","taken_earlier":{"long":false,"short":false},"stops":[],
    "taken_without_radio":{"long":true,"short":false},"radioed":{"left_at":900}}]]}
  `

test "a backup keeps a hidden rest and a wake-up as they were, and a sheet revives no tick in it" {
  var log = json.decode<Checkpoint>(backup_with_hidden_rests)
  ada = copy all_visits(log)[0]
  expect ada.stop.declared == :long and ada.stop.wake_up?.at == 2700 and not ada.ruling.has_wait()
  Change.paste(Sheet { at: 1000, lines: Map.of_pairs([(2, :here)]) }).apply(edit log, 1000)
  expect log.teams[2] == Team(2, "Tor")
}

test "a backup that breaks a rule which the proofs rely on can't be read" {
  (sound, broken) = each(
    (`"arrived_at":2500`, `"arrived_at":2458`),
    (`"departure":{"at":2459,"dogs":13},`, ""),
    (`"at":2459`, `"at":999`),
    (`"dogs_in":14`, `"dogs_in":15`),
    (`"teams":[[1,`, `"teams":[[2,`),
    (`[1,{"bib":1,`, `[12,{"bib":12,`),
    (`"arrived_at":2500`, `"arrived_at":2500,"penalty":-5`),
    (`"arrived_at":2500`, `"arrived_at":2500,"penalty":1441`),
    (`"short_hours":8`, `"short_hours":24`),
  )
  expect json.try_decode<Checkpoint>(backup.replace(sound, broken)) is none
}
