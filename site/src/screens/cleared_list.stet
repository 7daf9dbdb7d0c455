// The flags that changes have cleared or made smaller, for the race judge.
import ../logbook
import ../rules/cleared_flags { Cause }
import ../wall_clock { span, when }

table cause_name(cause: Cause) -> Str {
  :corrected_stop => "a corrected stop"
  :deleted_stop   => "a deleted stop"
  :roster_change  => "a roster change"
  :rules_change   => "a rules change"
}

pub view ClearedList() {
  live newest_first = logbook.checkpoint.cleared_flags.reversed()

  if not @newest_first.is_empty() {
    <section aria-labelledby="cleared-title">
      <h2 id="cleared-title">"Cleared or reduced flags"</h2>
      <ol class="cards">
        for i, record in @newest_first key i {
          <li class="cleared">
            <h3>"{record.musher} " <small>"bib {record.bib}"</small></h3>
            <p>
              "Was " <strong>"{span(record.minutes_early)} early"</strong>
              ", out at {when(record.left_at, logbook.now)}."
            </p>
            <p>"Changed at {when(record.changed_at, logbook.now)}: {cause_name(record.cause)}."</p>
          </li>
        }
      </ol>
    </section>
  }
}
