// Where every dog is, and the dogs that teams have left behind.
import icons { Icon }
import ../forms/desk
import ../logbook
import ../rules/dropped { DroppedDog, dropped_dogs }
import ../rules/tally { tally }
import ../wall_clock { when }

pub view Dogs() {
  live dropped = dropped_dogs(logbook.checkpoint)

  <h1>"Every dog accounted for"</h1>
  <DogTally/>
  <div class="lists">
    <DogList
      title="With the vets"
      empty="The vets have no dogs in their care."
      dogs={@dropped.with_vets}
    />
    <DogList title="Flown out" empty="No dog has been flown out." dogs={@dropped.flown_out}/>
  </div>
}

view DogTally() {
  live count = tally(logbook.checkpoint)

  <div class="sum">
    <p class="figure"><strong>"{@count.arrived}"</strong>" arrived"</p>
    <span class="sign">"="</span>
    <p class="figure">
      <strong>"{@count.departed()}"</strong>" departed "
      <small>"{@count.left_in_teams} in teams, " <span>"{@count.flown_out} flown out"</span></small>
    </p>
    <span class="sign">"+"</span>
    <p class="figure here">
      <strong>"{@count.still_here()}"</strong>" still here "
      <small>
        "{@count.here_in_teams} in teams, " <span>"{@count.with_vets} with the vets"</span>
      </small>
    </p>
  </div>
}

view DogList(title: Str, empty: Str, dogs: List<DroppedDog>) {
  <section aria-label={title}>
    <h2>{title}</h2>
    if dogs.is_empty() { <p class="empty">{empty}</p> }
    <ul class="cards" tabindex="-1">
      for dropped in dogs key (dropped.visit.id(), dropped.number) { <DogCard dropped={dropped}/> }
    </ul>
  </section>
}

view DogCard(dropped: DroppedDog) {
  live dog = dropped.dog
  live visit = dropped.visit

  fn set_flown_out(has_flown: Bool) {
    at = if has_flown { some(logbook.refresh_now()) } else { none }
    desk.record_at_once(:fly_out(@visit.bib, @visit.index, dropped.number, at))
  }

  <li class="dog">
    <Icon name={icons.dog}/>
    <div>
      <h3>{@dog.name}</h3>
      if not @dog.reason.is_empty() { <p class="reason">{@dog.reason}</p> }
      <p>
        "Bib {@visit.bib}, {@visit.musher}"
        if @dog.flown_out_at is some(at) { " · flown out {when(at, logbook.now)}" }
      </p>
    </div>
    if @dog.flown_out_at is none {
      <button aria-label="Fly out {@dog.name}" on.click={set_flown_out(true)}>
        <Icon name={icons.plane_takeoff}/>"Fly out"
      </button>
    } else {
      <button class="ghost" aria-label="{@dog.name} is still here" on.click={set_flown_out(false)}>
        "Still here"
      </button>
    }
  </li>
}
