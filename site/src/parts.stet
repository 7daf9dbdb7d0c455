// Small views that several screens share.
import ./logbook
import ./wall_clock

// A team's number, drawn as the bib that its musher wears.
pub view BibNumber(bib: Int) {
  <span class="bib"><span class="sr-only">"Bib "</span>"{bib}"</span>
}

// A time in large figures, with its day if that isn't today.
pub view BigTime(at: Int) {
  <span class="big-time">
    if wall_clock.day_unless_today(at, logbook.now) is some(day) { <small>"{day} "</small> }
    {wall_clock.clock(at)}
  </span>
}
