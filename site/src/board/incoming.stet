// The teams on their way here, with when each is due.
import icons { Icon }
import ../forms/desk
import ../logbook
import ../parts { BibNumber, BigTime }
import ../rules/trail { Incoming, pace }
import ../wall_clock { from_now, span, when }

pub view OnTheTrail() {
  <section id="incoming" aria-labelledby="incoming-title">
    <header>
      <h2 id="incoming-title"><Icon name={icons.route}/>"Coming in"</h2>
      <button aria-label="Add a radioed departure" on.click={desk.open(:pick_radioed)}>
        <Icon name={icons.plus}/>"Radioed"
      </button>
    </header>
    <button class="paste" on.click={desk.open(:paste_sheet)}>
      <Icon name={icons.clipboard_paste}/>"Paste a sheet"
    </button>
    if logbook.incoming.is_empty() {
      <p class="empty">
        "When {logbook.checkpoint.place.previous} radios a departure, add it here."
      </p>
    }
    <ol class="cards" tabindex="-1">
      for team in logbook.incoming key team.bib { <IncomingCard team={team}/> }
    </ol>
    <PaceNote/>
  </section>
}

view IncomingCard(team: Incoming) {
  live is_overdue = team.is_overdue(logbook.now)

  <li class="incoming" class.overdue={@is_overdue}>
    <BibNumber bib={team.bib}/>
    <div>
      <h3>{team.musher}</h3>
      <p class="due">
        <BigTime at={team.due_at}/>
        if @is_overdue {
          <strong>" {span(logbook.now - team.due_at)} overdue"</strong>
        } else if team.due_at <= logbook.now {
          " any time now"
        } else {
          " {from_now(team.due_at, logbook.now)}"
        }
      </p>
    </div>
    <div class="buttons">
      <button aria-label="Check in bib {team.bib}" on.click={desk.open(:check_in(team.bib))}>
        <Icon name={icons.log_in}/>"Check in"
      </button>
      <button
        class="ghost left"
        aria-label="Change bib {team.bib}'s radioed time"
        on.click={desk.open(:radioed(team.bib))}
      >
        "Left {when(team.radioed.left_at, logbook.now)}"<Icon name={icons.pencil}/>
      </button>
    </div>
  </li>
}

view PaceNote() {
  live leg = pace(logbook.checkpoint)

  <p class="pace">
    "Estimates allow {span(@leg.minutes)}, "
    match @leg.runs {
      0 => "at {logbook.checkpoint.place.usual_speed} mph, until a team has been timed."
      1 => "as the one run so far took."
      else => "the middle of the last {@leg.runs} runs."
    }
  </p>
}
