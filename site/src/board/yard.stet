// The teams that are here, in the order in which they may leave.
import icons { Icon }
import ../forms/desk
import ../logbook
import ../parts { BibNumber, BigTime }
import ../rules/visits { Visit, leaving_order, scratched_here }
import ../wall_clock { span, when }
import ../wording

pub view Yard() {
  live racing = leaving_order(logbook.visits)
  live here = @racing + scratched_here(logbook.visits)

  <section id="yard" aria-labelledby="yard-title">
    <header>
      <h2 id="yard-title"><Icon name={icons.tent_tree}/>"Who may leave next"</h2>
      <div class="gates">
        <button class="primary" aria-label="Check in a team" on.click={desk.open(:pick_arrival)}>
          <Icon name={icons.log_in}/>"Check in"
        </button>
        <button
          aria-label="Check out a team"
          disabled={@here.is_empty()}
          on.click={desk.open(:pick_departure)}
        >
          <Icon name={icons.log_out}/>"Check out"
        </button>
      </div>
    </header>
    if not @racing.is_empty() { <Summary racing={@racing}/> }
    if @here.is_empty() { <p class="empty">"The dog yard is empty."</p> }
    <ol class="cards" tabindex="-1">
      for visit in @here key visit.id() { <TeamCard visit={visit}/> }
    </ol>
  </section>
}

// In a crowded yard, the teams that are free to go push the next one to finish out of sight.
view Summary(racing: List<Visit>) {
  live resting = racing.filter(it => it.wait_left(logbook.now) > 0)

  <p class="summary">
    "{racing.size - @resting.size} free to go, {@resting.size} resting. "
    if @resting.first() is some(next) {
      "Next off rest: "
      <strong>"bib {next.bib} at {when(next.ruling.may_leave_at, logbook.now)}"</strong>
    }
  </p>
}

view TeamCard(visit: Visit) {
  live stop = visit.stop
  live is_free = visit.wait_left(logbook.now) == 0 and not @stop.has_scratched

  <li class="team" class.free={@is_free}>
    <BibNumber bib={visit.bib}/>
    <div class="who">
      <h3>{visit.musher}</h3>
      <p class="facts">
        "In {when(@stop.arrived_at, logbook.now)} · {wording.dogs(@stop.dogs_in_team())}"
        if not @stop.dropped.is_empty() { " · {@stop.dropped.size} dropped" }
      </p>
    </div>
    <Release visit={visit}/>
    if visit.ruling.has_wait() { <WaitBar visit={visit}/> }
    <TeamButtons visit={visit}/>
  </li>
}

view TeamButtons(visit: Visit) {
  <div class="buttons">
    <button
      class="out"
      aria-label="Check out bib {visit.bib}"
      on.click={desk.open_for(visit, :check_out)}
    >
      <Icon name={icons.log_out}/>"Check out"
    </button>
    <button
      class="ghost"
      aria-label="Drop a dog from bib {visit.bib}"
      on.click={desk.open_for(visit, :drop_dog)}
    >
      <Icon name={icons.dog}/>"Drop a dog"
    </button>
    <button
      class="ghost"
      aria-label="Wake-up for bib {visit.bib}"
      on.click={desk.open_for(visit, :wake_up)}
    >
      <Icon name={icons.alarm_clock}/>"Wake-up"
    </button>
    <button
      class="ghost change"
      aria-label="Change bib {visit.bib}'s stop"
      on.click={desk.open_for(visit, :correct)}
    >
      <Icon name={icons.pencil}/>"Change"
    </button>
  </div>
}

view Release(visit: Visit) {
  live wait = visit.wait_left(logbook.now)

  <div class="release">
    if visit.stop.has_scratched {
      <strong>"Scratched"</strong>
    } else if @wait > 0 {
      <BigTime at={visit.ruling.may_leave_at}/>
      <p>"may leave " <span class="unbroken">"in {span(@wait)}"</span></p>
    } else {
      <strong>"Free to go"</strong>
      <p>
        if visit.ruling.has_wait() {
          "since {when(visit.ruling.may_leave_at, logbook.now)}"
        } else {
          "no rest due"
        }
      </p>
    }
  </div>
}

// The rest, the adjustment and the penalty are separate stretches of one bar, which fill in that
// order.
view WaitBar(visit: Visit) {
  live adjustment = visit.ruling.adjustment
  live penalty = visit.ruling.penalty
  live rest = visit.ruling.rest_ends_at() - visit.stop.arrived_at - @adjustment
  live stayed = logbook.now - visit.stop.arrived_at

  <div class="rest">
    <div class="bar" aria-hidden="true">
      if @rest > 0 { <Stretch minutes={@rest} done={@stayed}/> }
      if @adjustment > 0 { <Stretch minutes={@adjustment} done={@stayed - @rest}/> }
      if @penalty > 0 {
        <Stretch minutes={@penalty} done={@stayed - @rest - @adjustment} is_penalty={true}/>
      }
    </div>
    <p>
      if visit.ruling.rest is some(due) { {wording.rest_name(logbook.checkpoint.rules, due)} }
      if @adjustment > 0 {
        <span class="adjustment">" + {span(@adjustment)} start adjustment"</span>
      }
      if @penalty > 0 {
        if @rest > 0 { " " }
        <span class="penalty unbroken">
          if @rest > 0 { "+ " }
          "{span(@penalty)} penalty"
        </span>
      }
    </p>
  </div>
}

view Stretch(minutes: Int, done: Int, is_penalty: Bool = false) {
  <div class="stretch" class.penalty={is_penalty} style.flex-grow={minutes}>
    <div style.width="{done.clamp(0, minutes) * 100 / minutes}%"></div>
  </div>
}
