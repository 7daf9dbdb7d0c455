// The log that's open, and the time by which it's kept.
import json { Json }
import storage
import time { TimeOfDay }
import extra/undo
import ./practice
import ./rules/change { Change }
import ./rules/checkpoint { Checkpoint }
import ./rules/race { Minute }
import ./rules/refusal { Refusal }
import ./rules/report { Reading }
import ./rules/trail
import ./rules/visits { all_visits, wake_up_list }
import ./wall_clock
import ./wording

// `round` goes up when the log is replaced or a report is marked as read. That's how a tab learns
// that the report which it's reading is out of date.
data Saved { log: Checkpoint? = none, round: Int = 0 }
Saved is Json

fn Saved.enter(edit self, change: Change, at: Minute) {
  edit log = @log else fail Refusal.no_such_entry
  change.apply(edit log, at)
}

// `known` is the round as this tab has it, and it may not have heard of another's save yet.
fn Saved.end_round(edit self, known: Int) {
  if @round != known { fail Refusal.changed_meanwhile }
  @round += 1
}

// The `:unsent` area outlasts a battery that dies in the cold.
live store = storage.slot(
  "checkpoint",
  Saved {},
  area: :unsent,
  shows_notice: false,
  on.outside_change: @history.clear(),
)

pub live is_practice = @store.value.log is none
pub live has_save_failed = @store.has_failed
pub live is_unreadable = @store.is_unreadable

var device_now = wall_clock.minute_of(Clock.now())

// The practice night opens at two in the morning, so its clock runs this far from the device's.
var practice_lead = two_in_the_morning(@device_now) - @device_now
var practice_log = practice.night(two_in_the_morning(@device_now))

// The log as it stood after a change, and what that change was.
data Version { log: Checkpoint, note: Text }

var history = undo.History<Version>.new(max_steps: 100)
pub var last_note = ""
pub var reading: Reading? = none

pub live can_undo = @history.can_undo()
pub live can_redo = @history.can_redo()
pub live now: Minute = if @is_practice { @device_now + @practice_lead } else { @device_now }
pub live checkpoint = @store.value.log else @practice_log
pub live visits = all_visits(@checkpoint)
pub live incoming = trail.incoming(@checkpoint)
pub live sleepers = wake_up_list(@visits)
pub live due_sleepers = @sleepers.filter(it => it.is_due(@now))

fn two_in_the_morning(now: Minute) -> Minute {
  two = TimeOfDay { hour: 2, minute: 0, second: 0, ms: 0 }

  // One night a year has no two o'clock.
  wall_clock.minutes_at(wall_clock.day(now), two).first() else now
}

// A timer stands still while the device sleeps, so anything that records the time calls this first.
pub fn refresh_now() -> Minute {
  @device_now = wall_clock.minute_of(Clock.now())
  @now
}

task keep_time {
  loop {
    await sleep(Clock.now().round_down(1m) + 1m - Clock.now())
    _ = refresh_now()
  }
}

task catch_up_after_sleep {
  loop {
    await Window.wait_for(["visibilitychange", "focus"])
    _ = refresh_now()
  }
}

pub fn skip_practice_ahead(minutes: Int) { @practice_lead += minutes }

pub fn start_reading() { @reading = Reading { at: refresh_now(), log: @checkpoint } }

pub fn drop_reading() { @reading = none }

task drop_reading_with_its_round {
  restart on @is_practice, @store.value.round

  drop_reading()
}

// Makes this the saved log, in place of any other.
pub fn open(take log: Checkpoint) { replace_log(log) }

pub fn erase() { replace_log(none) }

fn replace_log(take log: Checkpoint?) {
  @store.set(Saved { log, round: @store.value.round + 1 })
  @history.clear()
}

// Makes a change whole or not at all, as one step of Undo.
pub fn record(change: Change) {
  (before, at) = (Version { log: @checkpoint, note: @last_note }, refresh_now())
  if change is :report(_) { enter_report(change, at) } else { enter(change, at) }
  @history.record(before)
  @last_note = wording.describe(change, @checkpoint, at)
}

fn enter(change: Change, at: Minute) {
  if @is_practice {
    change.apply(edit @practice_log, at)
  } else {
    @store.change(saved => saved.enter(change, at))
  }
}

fn enter_report(report: Change, at: Minute) {
  if @is_practice {
    report.apply(edit @practice_log, at)
  } else {
    round = @store.value.round
    @store.change(saved => {
      saved.end_round(round)
      saved.enter(report, at)
    })
  }

  drop_reading()

  // Undo puts an older log back whole, with its older record of what was heard. So an entry that
  // was read out and then undone would vanish with no "Disregard". With no steps left from before
  // the report, it has to be corrected instead, and the next report takes it back.
  @history.clear()
}

pub fn undo_change() {
  var version = Version { log: @checkpoint, note: @last_note }
  if @history.undo(edit version) { go_to(version) }
}

pub fn redo_change() {
  var version = Version { log: @checkpoint, note: @last_note }
  if @history.redo(edit version) { go_to(version) }
}

fn go_to(version: Version) {
  if @is_practice {
    @practice_log = version.log
  } else {
    @store.set(Saved { ..@store.value, log: version.log })
  }

  @last_note = version.note
}
