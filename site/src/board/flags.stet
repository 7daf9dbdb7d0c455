// Early departures stay on the board, for the race judge and for the next shift.
import icons { Icon }
import ../logbook
import ../rules/visits { early_departures }
import ../wall_clock { span, when }

pub view Flags() {
  live flagged = early_departures(logbook.visits)

  if not @flagged.is_empty() {
    <section id="flags" aria-labelledby="flags-title">
      <h2 id="flags-title"><Icon name={icons.flag}/>"Left early"</h2>
      <ul class="cards">
        for visit in @flagged key visit.id() {
          out = visit.stop.departure else continue
          <li class="flag">
            <h3>"{visit.musher} " <small>"bib {visit.bib}"</small></h3>
            <p>
              <strong>"{span(visit.ruling.minutes_early)} early"</strong>
              ", out at {when(out.at, logbook.now)}"
            </p>
          </li>
        }
      </ul>
    </section>
  }
}
