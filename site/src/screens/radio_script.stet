// The words of the radio report, a paragraph at a time.
import ../rules/checkpoint { Checkpoint }
import ../rules/race { Bib, Rules }
import ../rules/report { Happening, News, unheard }
import ../rules/tally { tally }
import ../rules/trail { incoming }
import ../rules/visits { all_visits, leaving_order }
import ../wall_clock { clock, span, when }
import ../wording { dogs, rest_name }

pub fn script(log: Checkpoint, now: Int) -> List<Text> {
  var paragraphs = team_paragraphs(log, unheard(log), now)
  if paragraphs.is_empty() { paragraphs.push("Nothing new to report.") }
  name = log.place.name
  paragraphs.insert(0, "This is {name} checkpoint at {clock(now)}.")
  paragraphs + ["{who_is_here(log, now)}{who_is_coming(log, now)}", "{name} clear."]
}

fn team_paragraphs(log: Checkpoint, news: News, now: Int) -> List<Text> {
  var paragraphs = Map<Bib, Text>()
  for fact in news.withdrawn {
    words = " Disregard “{sentence(fact.what, now)}.”"
    paragraphs.get_or_insert(fact.bib, "").add(words)
  }

  for fact in news.added {
    words = " {sentence(fact.what, now)}{reason(fact.what, log.rules)}."
    paragraphs.get_or_insert(fact.bib, "").add(words)
  }

  paragraphs.keys().sorted().map(bib => "{call_sign(log, bib)}.{paragraphs[bib]}")
}

// A team that was reported by mistake may have left the roster since.
fn call_sign(log: Checkpoint, bib: Bib) -> Text {
  if log.teams.get(bib) is some(team) { "Bib {bib}, {team.musher}" } else { "Bib {bib}" }
}

// A Disregard quotes this, so it can't depend on the rules, which may have changed by then.
fn sentence(what: Happening, now: Int) -> Text {
  match what {
    :came_in(at, count) => "In at {when(at, now)} with {dogs(count)}"
    :held(_, until) | :penalized(_, _, until) => "Held until {when(until, now)}"
    :dropped(name, "") => "Dropped {name}"
    :dropped(name, reason) => "Dropped {name} ({reason})"
    :flown_out(name) => "{name} has flown out"
    :scratched => "Scratched"
    :went_out(at, count, 0) => "Out at {when(at, now)} with {dogs(count)}"
    :went_out(at, count, early) => "Out at {when(at, now)} with {dogs(count)}, {span(early)} early"
  }
}

fn reason(what: Happening, rules: Rules) -> Text {
  match what {
    :held(rest, _) => " for the {rest_name(rules, rest)}"
    :penalized(some(rest), penalty, _) =>
      " for the {rest_name(rules, rest)}, plus a penalty of {span(penalty)}"
    :penalized(none, penalty, _) => " for a penalty of {span(penalty)}"
    else => ""
  }
}

fn who_is_here(log: Checkpoint, now: Int) -> Text {
  count = tally(log)
  teams = log.teams.count((_, team) => team.is_here()).with_noun("team", "teams")
  var text = "We have {teams} here with {dogs(count.here_in_teams)}, and {dogs(count.with_vets)} with the vets."
  if leaving_order(all_visits(log)).first_where(it => it.wait_left(now) > 0) is some(next) {
    text.add(" Next off rest is bib {next.bib} at {when(next.ruling.may_leave_at, now)}.")
  }

  text
}

fn who_is_coming(log: Checkpoint, now: Int) -> Text {
  expected = incoming(log)
  var text = ""
  for late in expected.filter(it => it.is_overdue(now)) {
    text.add(
      " Bib {late.bib} is overdue, and left {log.place.previous} at {when(late.radioed.left_at, now)}."
    )
  }

  if expected.first_where(it => not it.is_overdue(now)) is some(next) {
    due = if next.due_at > now { "about {when(next.due_at, now)}" } else { "any time now" }
    text.add(" Next in should be bib {next.bib}, {due}.")
  }

  text
}
