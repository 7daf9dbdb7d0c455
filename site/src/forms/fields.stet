// The controls that the forms share. Each can be worked by tapping alone, or by typing.
import icons { Icon }
import unicode
import ../logbook
import ../rules/race { Rest, Taken }
import ../rules/rest_offer { RestOffer }
import ../rules/stop { Dog, DogCount, max_dogs }
import ../wall_clock
import ../wording
import ./mistake { Mistake }
import ./time_entry { TimeEntry }

// A blank count starts here when it's first tapped, as most teams are close to it.
const usual_team = 14

pub view TimeField(label: Str, edit entry: TimeEntry, step: Int = 1) {
  <fieldset>
    <legend>
      {label}
      if @entry.minute(logbook.now) is some(minute) {
        <small>{wall_clock.from_now(minute, logbook.now)}</small>
      }
    </legend>
    <div class="stepper">
      <button
        type="button"
        aria-label="{label}: {step} min earlier"
        on.click={@entry.nudge(-step, logbook.now)}
      >
        <Icon name={icons.minus}/>
      </button>
      <input
        aria-label={label}
        inputmode="numeric"
        autocomplete="off"
        value={@entry.text}
        on.input={@entry.set_text(value, logbook.now)}
      />
      <button
        type="button"
        aria-label="{label}: {step} min later"
        on.click={@entry.nudge(step, logbook.now)}
      >
        <Icon name={icons.plus}/>
      </button>
    </div>
    <input
      type="date"
      aria-label="{label}: day"
      required
      value={@entry.day}
      on.change={@entry.pick_day(value)}
    />
  </fieldset>
}

pub view DogCountField(label: Str, edit count: Int?, hint: Str = "") {
  fn nudge(change: Int) {
    @count = if @count is some(dogs) {
      (dogs.clamp(0, max_dogs + 1) + change).clamp(1, max_dogs)
    } else {
      usual_team
    }
  }

  <fieldset>
    <legend>{label}</legend>
    <div class="stepper">
      <button type="button" aria-label="{label}: one fewer" on.click={nudge(-1)}>
        <Icon name={icons.minus}/>
      </button>
      <input aria-label={label} inputmode="numeric" autocomplete="off" value={edit @count}/>
      <button type="button" aria-label="{label}: one more" on.click={nudge(1)}>
        <Icon name={icons.plus}/>
      </button>
    </div>
    if not hint.is_empty() { <small class="hint">{hint}</small> }
  </fieldset>
}

pub fn read_dog_count(count: Int?) -> DogCount {
  DogCount.of(count else 0)
    else fail Mistake { message: "Count the dogs: a team has from 1 to {max_dogs}." }
}

pub view DroppedDogFields(label: Str, edit dog: Dog) {
  <label>"{label}: name or tag" <input autocomplete="off" value={edit @dog.name}/></label>
  <label>"{label}: reason" <input autocomplete="off" value={edit @dog.reason}/></label>
}

pub fn read_dropped_dog(typed: Dog) -> Dog {
  name = unicode.trim(typed.name)
  if name.is_empty() {
    fail Mistake { message: "Give a name or a tag for each dog that stays behind." }
  }

  Dog { ..typed, name, reason: unicode.trim(typed.reason) }
}

pub view RestField(offer: RestOffer, edit declared: Rest?) {
  live rules = logbook.checkpoint.rules
  live shown = offer.shown(@declared)

  <fieldset class="whole">
    <legend>"Rest here"</legend>
    if offer.required is some(rest) {
      <p>"The {wording.rest_name(@rules, rest)} is required at this checkpoint."</p>
    }
    if offer.has_choice() {
      <div class="choices">
        if offer.required is none {
          <button type="button" aria-pressed={@shown is none} on.click={@declared = none}>
            "None"
          </button>
        }
        for rest in offer.rests {
          <button type="button" aria-pressed={@shown == rest} on.click={@declared = rest}>
            {wording.rest_name(@rules, rest)}
          </button>
        }
      </div>
    }
  </fieldset>
}

pub view TakenEarlierField(edit taken: Taken) {
  live rules = logbook.checkpoint.rules

  <fieldset class="whole">
    <legend>"Finished at an earlier checkpoint"</legend>
    <div class="row">
      <label>
        <input type="checkbox" checked={edit @taken.short}/>"Had their {@rules.short_hours} hours"
      </label>
      <label>
        <input type="checkbox" checked={edit @taken.long}/>"Had their {@rules.long_hours} hours"
      </label>
    </div>
  </fieldset>
}
