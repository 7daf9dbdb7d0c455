# Sled Dog Checkpoint

The log for one village checkpoint of a sled dog race. It records teams in and out, counts their
dogs, and works out when each musher may leave. It runs in the browser with no server, and once it
has been loaded it opens without a connection. It's written in Stet, whose pages are experimental.

    stet run --watch    # serves it at http://127.0.0.1:8080
    stet release        # writes the site to site/dist, for any static host with HTTPS

## Using it

It opens on a practice night, which isn't saved, and whose clock you can skip ahead. **Start a real
log** asks for your checkpoint, the race's rules and the start list.

- **Board** shows who's coming in, who may leave next and who to wake. Check teams in and out here.
  **Change** declares a rest, adds a judge's penalty, records a scratch or corrects a slip. Type
  times as `0214` or `02:14`. In a list of teams to pick from, type any part of a name, or a whole
  bib, which matches no other. **Paste a sheet** takes in the previous checkpoint's departures, and
  shows what will change first.
- **Dogs** accounts for every dog, and lists those that are with the vets.
- **Radio** writes a report of whatever headquarters hasn't heard yet, corrections included.
  **Start reading** fixes its words, and **I've read this out** then marks just those as heard.
  **For the next checkpoint** shows a sheet of the teams, and copies it to send as a text message.
- **Log** has every stop, and downloads as CSV. Under it are any cleared or reduced flags, newest
  first.
- **Setup** has the rules, the roster, backups and a light screen.

The log is kept in this browser only, so download a backup to hand it to the next shift. Times are
in the device's zone. The chime has to be turned on each time that the page opens, and can only ring
while the page is open and the device is awake. If a tab says that it couldn't save, keep to that
tab and download a backup, since its entries can't be merged with another tab's.

## Limits to know before a race

The page won't stop you in any of these cases, or won't let you do what you might expect.

**The start list**

- Unused bib numbers count as starts. With bibs 1, 2 and 20 starting 2 minutes apart, bib 1's
  adjustment is 38 minutes and not 4.
- Raising the last bib can undo a finished long rest. A team that left right on time is then
  flagged, and owes the whole rest again.
- A heading that begins with a number becomes a team. "38 teams signed up" is read as bib 38, so
  leave the heading out.

**Times and dogs**

- A typed time in or out falls within 12 hours of the one that the form opened with, unless you pick
  its day.
- Nothing warns you of an arrival that's before the team's radioed departure.
- A penalty can be over before it's given. If a team came in at 01:12 with no rest due, a penalty of
  30 minutes that you enter at 02:00 ended at 01:42.
- A wake-up can't be before the team's arrival.
- A check-out needs at least one dog, even for a musher who has scratched.

**Sheets from the previous checkpoint**

- A later sheet doesn't take back a stop that its sender has deleted. It has no line for that team,
  which stays on the trail with its rests until you take it off.
- A later sheet can put a team that quit back on the trail, if it still has that team's "out" line.
- Of two sheets from one minute, the last one pasted wins, even if it was written first.

**Reports and saving**

- Opening an older backup, or using Undo on a report, forgets what headquarters heard. The next
  report may repeat it, and won't take back any of it that was wrong.
- Two copies of the site on one host share a log, so don't put a copy for training beside the real
  one.

## The rules that it keeps

The brief leaves the race's rules open, so these are modeled on the Iditarod's. Check them against
your own race's. A race that lets rest be banked in pieces doesn't fit.

- Each team owes one long rest (24 hours by default) and one short one (8). A musher declares one at
  any time during a stop, and it runs from the arrival. One of them can be required here, and then
  a team that still owes it is held for it. A stop counts as one rest at most, with one exception.
- Where the short rest is required, a team that owes both may declare the long one. It's then held
  for that and its adjustment, and flagged against that time. Staying the short rest's length
  finishes the short one, and staying for the long one and the adjustment finishes both.
- A check-in saves just the rest that it shows, and not one that was tapped and then hidden by a
  tick. A stop that's already saved keeps its declared rest, even while a tick on the roster hides
  it, until another choice is tapped in its **Change** form.
- Teams start in bib order. A team's **adjustment** is its head start on the last bib, and is added
  to its long rest. If that was finished at an earlier checkpoint, so was the adjustment.
- Rests from earlier checkpoints are noted with a radioed time, by a sheet or at the first check-in.
  Once a team has a stop here, they can only be changed on the roster in Setup. Deleting that
  check-in, or taking the team off the trail, also takes back the rests that it noted. A change on
  the roster stays.
- A judge's **penalty** is from 1 to 1440 whole minutes, and blank or 0 is none. It starts when the
  team would otherwise be free to go, and adds just its minutes to that stop's wait. It isn't
  carried to another stop or put on the sheet, and moves no wake-up. A scratched team isn't held
  for one, though the Log and the CSV still show it.
- A team that leaves before its wait is over is flagged. It still owes the whole rest and the whole
  adjustment, but keeps both if only a penalty was left. A musher who scratches isn't flagged, and
  one who withdraws a declared rest isn't flagged for that.
- Flags are worked out from the log, so these changes can add, alter or clear one after the team has
  left, and no others can:
  - correcting the time in, the time out, the declared rest, **Scratched here** or **Has left**, of
    that stop or an earlier one of the team's, or that stop's own penalty
  - deleting that stop or an earlier one of the team's
  - changing, on the roster, which rests the team had at earlier checkpoints
  - changing the race's rules
  - putting another log in this one's place, by Undo, Redo, a backup or erasing it
- When one of the first four kinds clears a flag or makes it smaller, the log keeps a record for
  that departure: the bib, the musher, the time out and the minutes early as they stood, when the
  change was made, and its kind. Records are saved and go in backups, outlast the stop and the team,
  and can't be edited or deleted. Only the Log screen shows them. A log that's put in this one's
  place brings its own records and adds none, and one from before there were records has none.
- "Now" in a form is the moment when the form was opened, however long it stays open. If you open a
  check-in before the team arrives, change its time.
- The page finds the day for a typed **wake-up**, and the message names it unless it's today. It
  leaves out a day on which that time was an hour or more past when the form was opened. A wake-up
  that's less far past is due at once.
  - A first one falls on the day of the last such time at or before the team may leave. If there's
    none, it's the next such time. So early in a long wait, it can be tomorrow's.
  - One that's typed over a saved wake-up is the nearest such time to that wake-up, or the earlier
    of two that are as near.
  - A day that's picked by hand stays, whatever is typed.
  - A time that the clocks skip in spring is refused, and not moved to another day.
- A double tap on a button that takes a row off a list counts as one tap.
- The message about an entry is hidden while a dialog is open, unless there's room beside it.
- A form is refused if it would replace something that another tab has changed since it was opened.
- A report's fixed words stay through other screens and new entries, from any tab. Whatever is
  entered, corrected or undone meanwhile goes in the next report, even an Undo of the report before,
  and a line under the script says that it's waiting. Cancel, a reload, replacing the log, or
  another tab marking a report as read drops the words and marks nothing. A report's time is when
  its reading started.
- A dropped dog is still at the checkpoint until it's flown out. A team that turns back makes a new
  stop, and its dogs are counted in again.
- An incoming team is due one typical run after its radioed departure. That's the median of the last
  five runs, or the distance at the usual speed until there's been one. An hour later it's overdue.
  A run at over twice the usual speed, or at under half of it, is left out before the last five are
  taken, and its times stay in the log. Exactly twice counts, and so does exactly half.

## Handing teams on

    From McGrath at 2027-03-01 03:00
    3 out 2027-03-01 02:52, 15 dogs, had long
    4 here
    5 scratched

A sheet's times are in each device's zone, so **both devices must use the same time zone.**

- A sheet has the present time, and a line for the latest stop of each team that has been here, in
  bib order. A scratched team is "scratched" even once it has left. "had" is none, short, long or
  both: the rests that the team has finished, here or earlier. It marks nothing as heard.
- For a team with no stop here, an "out" line makes or replaces its radioed departure, rests
  included. A rest that's still ticked on the roster stays, and the preview warns if the line lacks
  it. So does one whose source isn't known, as in a log from before rests could be taken back.
  "here" or "scratched" takes the team off the trail. A roster's tick that was taken off in the
  radioed form is gone for good once the team's line is saved. Until then, **They aren't on the
  trail after all** puts it back.
- For a team that has a stop here, an "out" line sets only its radioed time and dogs. The preview
  warns if the dogs differ from its first check-in, or the rests from its earlier ones. "here" and
  "scratched" change nothing. If that stop was under the wrong bib, delete it and paste the latest
  sheet again, to bring in the rests.
- A line is skipped if its bib isn't on the roster, or the team's radioed departure is later than
  the sheet's time. A team without a line is left alone.
- The whole sheet is refused, with the line and the reason, if:
  - the heading is missing, or doesn't name the previous checkpoint
  - its time is still to come, or is earlier than that of a sheet already saved in this log
  - a line can't be read, repeats a bib, has a dog count that a form would refuse, or has a time out
    after the sheet's time
- Case, blank lines and extra spaces don't matter.
- A paste is one step of Undo, and is saved whole or not at all. It never alters a stop, a wait, a
  flag or the count of dogs, and the same sheet straight again changes nothing and adds no step. A
  newer sheet with nothing new is still saved, so that its time keeps out older ones.
- A time in the hour that's repeated in the fall can be read an hour out. It's taken as the one that
  the log already has, or else as the later one that had come by then.

## What's proved

These hold for every log. An **entry** is anything that a form or a button records in the log. Undo,
Redo, opening a backup and erasing aren't entries: they put a whole log in place, and so can clear a
flag without leaving a record, or take a record away.

The proofs cover what the log does with an entry, and the lists and numbers that it works out.
Getting from a form to an entry, and from those lists to the screen or to words, is only tested. The
proofs take the times, counts and earlier rests that were entered as true, and say nothing about a
step that stops with an internal error (a panic). The files named here are in site/src/rules/ or its
claims/ folder.

- **Dogs arriving equal dogs departing plus dogs still here,** in every stop and in the total. Each
  is counted where it is: gone in a team, flown out, here in a team or with the vets. Every dropped
  dog is on the right one of the Dogs screen's lists, once. (stop.stet, tally.stet, dropped.stet)
- **Short stops never add up to a rest.** One is earned only by a single stay of the full length,
  and a stay earns both only where the short one is required. A team that leaves unflagged, and
  hasn't scratched, has had the rest that's required here. (rests.stet)
- **The adjustment is served exactly once,** by the stop that earns the long rest. Nobody is held
  again for a rest that the log has as finished. The adjustments even out the start, provided that
  every bib number had its own starting slot, even a number that no team wore. (rests.stet,
  race.stet)
- **A penalty adds exactly its minutes to its own stop's wait,** unless the team has scratched. The
  wait runs from the arrival, and not from when the penalty is entered. A penalty alters no other
  stop's wait, no rest that's earned and no line of a sheet. A stop without one waits for just its
  rest and adjustment. (penalties.stet, rests.stet)
- **An early departure is recorded.** The log accepts any check-out of a team that's here, as long
  as it isn't before the arrival and the dogs add up, counting any left with the vets. (change.stet,
  fit.stet)
- **A team that leaves before its wait is over is flagged,** to the minute and counting any penalty,
  and no other is. A stop that's marked as scratched has no wait. The board lists just those flags,
  and the next report has each departure with its flag, unless that's already marked as heard.
  (rests.stet, visits.stet, report.stet)
- **Only four kinds of entry can add, alter or clear a past departure's flag:** correcting a stop,
  deleting one, changing a team's earlier rests on the roster, and changing the rules. (change.stet,
  flag_changes.stet)
- **No entry clears or reduces a flag without a record.** Each such departure gets exactly one, with
  the details as they stood, and no other does. No entry alters or removes an older record.
  (change.stet, flag_changes.stet)
- **An entry is recorded as it was given, or is refused and changes nothing.** The log refuses only
  one that conflicts with it, such as a stop that overlaps another. An entry alters nothing else but
  to add those records. So a wake-up, a radioed time or a dog flown out never alters a stop's times,
  its counts in and out, its rest or its penalty. (change.stet, fit.stet, outcome.stet)
- **A check-in or a new radioed departure that's taken straight back leaves its team as it was,**
  owing the same rests. (taking_back.stet)
- **A sheet hands on just the rests that each team has finished.** It has a line for the latest stop
  of each team that has been here, in bib order, and no other. A team that's checked in after its
  "out" line was taken in isn't held again for those rests or their adjustment. It still owes any
  other, unless that's ticked on the roster or at the check-in. (sheet.stet, handing_on.stet)
- **A paste never gives a team a rest that it didn't have just before,** unless its line says so.
  (handing_on.stet)
- **A paste never alters a stop, a wait, a flag or the count of dogs.** It's saved whole or not at
  all, and does to each team just what "Handing teams on" says. So a team whose line is missing from
  a newer sheet keeps the rests that an older one gave it. The log refuses a sheet from an earlier
  minute than one it has, and the same sheet straight again changes nothing. (change.stet,
  outcome.stet, handing_on.stet)
- **A form that was left open can't undo a newer change** to the place, the rules, a musher's name,
  a radioed time or a team's earlier rests, except by deleting the check-in that noted those rests.
  This check never stops a departure, and stops no form if the log hasn't changed since it was
  opened. (stale_forms.stet)
- **The board's lists have just who they should,** once each and in order of time: the teams that
  are here, with scratched ones apart, the mushers here who asked to be woken, and the radioed teams
  that have yet to come in. (visits.stet, trail.stet)
- **No team is expected to come in at over twice the usual speed, or at under half of it.** So a
  team on the trail that would have been in an hour ago at half that speed is overdue, however the
  others ran. (trail.stet)
- **Nothing is marked as heard that wasn't in the report being read,** whatever has become of the
  log since. All of that report is marked, unless an earlier one was undone or redone meanwhile.
  (report.stet)
- **The next report brings what's marked as heard up to date** with every arrival, hold, dropped or
  flown-out dog, scratch and departure in the log. An older backup brings back its own record of
  what was heard, so nothing that was read out after it was made is taken back. (report.stet)
- **Erase this log** erases nothing until you confirm it. That rests on Stet's experimental model of
  a page. (site/src/app.stet)

## What's only checked as it runs

A saved log or a backup is refused as it's read if its dogs don't add up, its stops overlap, its
bibs don't fit or a penalty is out of range. A file that was edited by hand and still adds up is
believed.

## What's only tested

- **From a form to an entry:** reading a typed time, midnight and the nights when the clocks
  change, the day of a typed wake-up, a typed penalty, the roster, finding a team in a list, the
  rests that are offered, that a check-in saves the one it shows, double taps, the time that a
  change is made at, that a form sends what was typed, and that each is checked for being stale.
- **A sheet's text:** writing it, copying it, reading it, every refusal but that of an older sheet,
  and the preview with its warnings.
- **Keeping the log:** saving, backups, asking before a backup replaces the log, Undo and Redo, two
  tabs at once, taking an entry back after others have followed it, when a report's words are
  fixed and dropped, and the line that says more news is waiting.
- **From the lists to the screen:** all that's drawn, the log's rows and CSV, the report's words,
  the outlook at check-in and check-out, the rules form's warning, when a wake-up is due and the
  chime rings, and that no message covers a form on a phone.
- **The length of a typical run** within those limits, and so each arrival estimate, and the exact
  minute at which a team is overdue.

The page tests read back the figures and compare them with answers worked out by hand. The rules
are also run against a plain model with a stopwatch, and generated logs are saved and read back.
Typed wake-ups are compared with a model that reads Alaska's clocks a minute at a time.

test/offline.mjs loads the built site once in Chromium, and then restarts the browser with the
server gone, and with one that never answers. It starts a log, checks a team in and reads every
screen. test/chime.mjs measures the chime's sound there, before and after it's suspended, and sees
the wake lock taken and let go. test/largest.mjs clears the flags of 999 teams while a report is
being read, pastes their sheet in at the next checkpoint, and holds as many for penalties. Nobody
has tried a real phone, a real text message, or another browser.

    stet prove --thorough && stet test --thorough --scripts    # some tests need Chromium

## The code

In site/src/, rules/ has no vars or views. logbook.stet holds the log and the clock. A form in
forms/ makes a `Change`, which is how an entry gets into the log, and board/ and screens/ draw it.
sheet_text.stet writes a sheet as text, and reads one. A new kind of `Change` needs an arm in
fit.stet and stale_forms.stet, and one in outcome.stet for whatever it alters. If it can lower a
flag, it needs a `Cause` in cleared_flags.stet too.

It uses Stet's look, data table, dialogs, toasts, combobox, file button, icons and undo. It leaves
out tabs, because the screens are links that Back returns to, and menus and tooltips, because a
gloved hand wants every button labeled and in sight. It leaves out `relative_time`, which rounds to
one unit and can't follow the practice clock. Cleared flags and a sheet's preview are cards, like
the board's flags, and not a data table, since they have one order and none should be sorted or
paged out of sight.
