import messages
import ../practice
import ../rules/race { Rules }
import ../rules/report { Heard, facts }
import ../rules/stop { Penalty }

with Intl = messages.English {}

const two_o_clock = 30_000_360

test "every Disregard quotes words that were read out" (
  first: Rules,
  second: Rules,
  penalties: [Penalty?; 7],
) {
  var log = practice.night(two_o_clock)
  log.heard = none
  for visit in all_visits(log) {
    log.change_stop(visit.bib, 0, stop => stop.penalty = penalties[visit.bib - 1] else 0)
  }

  log.set_rules(Rules { ..first, last_bib: max(first.last_bib, log.teams.size) })
  read_out = script(log, two_o_clock).join(" ")
  log.heard = Heard { at: two_o_clock, facts: facts(all_visits(log)) }

  // With every stop deleted, the next report takes back all of the last one.
  log.set_rules(Rules { ..second, last_bib: max(second.last_bib, log.teams.size) })
  for visit in all_visits(log) { log.change_team(visit.bib, team => team.delete_stop(0)) }
  quotes = script(log, two_o_clock)
    .join(" ")
    .split_text("Disregard “")
    .list()[1..]
    .map(it => it.cut_text(".”").0)
  expect quotes.size == log.heard?.facts.size
  for quote in quotes { expect read_out.contains(quote) }
}
