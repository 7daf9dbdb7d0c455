# Sled Dog Checkpoint

This page is the log for one village checkpoint of a sled dog race. A volunteer uses it to record
teams in and out, count their dogs, and see when each musher may leave after a rest. It also
estimates who's coming in, keeps a wake-up list, and writes a report to read over the radio.

It runs in the browser with no server, and once it has been loaded it opens without a connection.
Before you rely on it, read [its limits](#limits-to-know-before-a-race), and check
[its rules](#the-rules) against your race's.

## Running it

The page is written in Stet, whose pages are experimental. Run either of these from this folder:

    stet run --watch    # serves it at http://127.0.0.1:8080
    stet release        # writes the site to site/dist, for any static host with HTTPS

It opens on a practice night, which isn't saved, and whose clock you can skip ahead.

## An example

This example begins on a Monday at 09:00. The times that you see will follow your own clock.

1. **Start a real log.** Tap **Start a real log**. Type `Takotna` for this checkpoint, `McGrath` for
   the previous one, and `18` for the miles. Type this start list under **Teams**, and tap **Start
   the log**.

       1 Ada
       2 Tor
       11 Bea

2. **Check a team in for a rest.** Tap **Check in**, and pick Ada. Type `14` for **Dogs in**, tap
   **24-hour rest**, and tap **Record arrival**. Her card says that she may leave at Tue 09:20. The
   extra 20 minutes are there because she started that long before Bea.
3. **Drop a dog.** On her card, tap **Drop a dog**. Type `Moose` for the name, tap **Sore wrist**,
   and tap **Leave with the vets**. She now has 13 dogs.
4. **Check the team out early.** At 09:05, tap **Check out** on her card. The form warns that she's
   24 h 15 min early. Tap **Record early departure**, and the board lists her under **Left early**.
5. **Read the report.** Open **Radio**, tap **Start reading**, and read this out:

   > This is Takotna checkpoint at 09:05.
   >
   > Bib 1, Ada. In at 09:00 with 14 dogs. Held until Tue 09:20 for the 24-hour rest. Dropped Moose
   > (Sore wrist). Out at 09:05 with 13 dogs, 24 h 15 min early.
   >
   > We have 0 teams here with 0 dogs, and 1 dog with the vets.
   >
   > Takotna clear.

   Tap **I've read this out**. The next report says "Nothing new to report."

To go back to the practice night, open **Setup** and tap **Erase this log**.

## The screens

- **Board** shows who's coming in, who may leave next and who to wake. You check teams in and out
  here, and enter departures from the previous checkpoint. A team's **Change** button declares a
  rest, adds a judge's penalty, records a scratch or corrects a slip.
- **Dogs** accounts for every dog, and lists those that are with the vets.
- **Radio** has the report for headquarters, and the sheet for the next checkpoint.
- **Log** lists every stop, and downloads as CSV. Under it are any flags that were cleared or
  reduced, newest first.
- **Setup** has the race's rules, the roster, backups and a light screen for daytime.

To find a team in a list, type any part of its musher's name, or its whole bib. A number matches
only that bib.

## Limits to know before a race

In each of these cases, the page doesn't do what you might expect.

**The start list**

- Unused bib numbers count as starts. With bibs 1, 2 and 20 starting 2 minutes apart, bib 1's
  adjustment is 38 minutes and not 4.
- Raising the last bib can undo a finished long rest. A team that left right on time is then
  flagged, and owes the whole rest again.
- A heading that begins with a number becomes a team. "38 teams signed up" is read as bib 38, so
  leave the heading out.

**Times and dogs**

- A typed time in or out falls within 12 hours of the one that the form opened with, unless you pick
  its day.
- Nothing warns you of an arrival that's before the team's radioed departure.
- A penalty can be over before it's given. If a team came in at 01:12 with no rest due, a penalty of
  30 minutes that you enter at 02:00 ended at 01:42.
- A wake-up can't be before the team's arrival.
- A check-out needs at least one dog, even for a musher who has scratched.

**Sheets from the previous checkpoint**

- A later sheet doesn't take back a stop that its sender has deleted. It has no line for that team,
  which stays on the trail with its rests until you take it off.
- A later sheet can put a team that quit back on the trail, if it still has that team's "out" line.
- Of two sheets from one minute, the last one pasted wins, even if it was written first.

**Reports and saving**

- Opening an older backup, or using Undo on a report, forgets what headquarters heard. The next
  report may repeat it, and won't take back any of it that was wrong.
- Two copies of the site on one host share a log, so don't put a copy for training beside the real
  one.

## The rules

The rules are modeled on the Iditarod's. A race that lets rest be banked in pieces doesn't fit.

### Rests

- Each team owes one long rest (24 hours by default) and one short rest (8 hours). A musher can
  declare one at any time during a stop, and it runs from the arrival.
- Teams start in bib order. A team's **adjustment** is its head start on the last bib, and is added
  to its long rest. If that rest was finished at an earlier checkpoint, so was the adjustment.
- One of the two rests can be required here, and a team that still owes it is then held for it.
- A stop counts as one rest at most, except where the short rest is required. There, a team that
  owes both may declare the long one, and is held and flagged by that and its adjustment. Staying
  for the short rest's length finishes the short one, and staying for the long one and the
  adjustment finishes both.

### Rests from earlier checkpoints

- You note these with a radioed departure, by a sheet, at the first check-in or on the roster in
  Setup. Once a team has a stop here, only the roster can change them.
- Deleting that check-in, or taking the team off the trail, takes back the rests that the entry
  noted. A change on the roster stays.
- A sheet's line replaces the rests that a radioed departure noted. A rest that's still ticked on
  the roster stays. So does one whose source isn't known, as in a log from before rests could be
  taken back.
- If the radioed form took off a roster's tick, **They aren't on the trail after all** puts it back.
  Once that team's line on a sheet has been saved, the tick is gone for good.
- Ticking an earlier rest can hide one that was declared here. A check-in saves just the rest that
  it shows. A stop that's already saved keeps its hidden rest until another choice is tapped in its
  **Change** form.

### Penalties

- A judge's penalty is from 1 to 1440 whole minutes, and a blank or 0 is none. It starts when the
  team would otherwise be free to go, and adds just its minutes to that stop's wait.
- It isn't carried to another stop or put on the sheet, and it moves no wake-up.
- A scratched team isn't held for a penalty, though the Log and the CSV still show it.

### Leaving early

- A team that leaves before its wait is over is recorded and **flagged**. It still owes the whole
  rest and the whole adjustment, unless only a penalty was left.
- A musher who scratches isn't flagged, and one who withdraws a declared rest isn't flagged for it.
- Flags are worked out from the log, so they can change after the team has left. Only four kinds of
  change can add, alter or clear one:
  - You correct that stop's penalty. Or you correct the time in, the time out, the declared rest,
    **Scratched here** or **Has left**, of that stop or an earlier one of the team's.
  - You delete that stop, or an earlier one of the team's.
  - You change the team's earlier rests on the roster.
  - You change the race's rules.
- When such a change clears a flag or makes it smaller, the log keeps a record for that departure.
  It has the bib, the musher, the time out and the minutes early as they stood, and the change's
  time and kind. Records are saved and go in backups. They outlast the stop and the team, can't be
  edited or deleted, and show only on the Log screen.
- Undo, Redo, opening a backup and erasing put another log in this one's place. That log brings its
  own flags and records, and no record is added. A log from before there were records has none.

### Dogs

- A dropped dog is still at the checkpoint until it's flown out.
- A team that turns back makes a new stop, and its dogs are counted in again.

### Incoming teams

- A team is due one typical run after its radioed departure, and is overdue an hour after that.
- A typical run is the median of the last five. Until there has been one, it's the distance at the
  usual speed.
- Only runs at from half to twice the usual speed count among those five, and exactly half or twice
  does count. The times of any other run stay in the log.

### Times and wake-ups

- Times are in the device's zone, and you type them as `0214` or `02:14`. The page finds the day,
  unless you pick one, which then stays whatever you type. A time that the clocks skip in spring is
  refused, and isn't moved to another day.
- "Now" in a form is the moment when the form was opened, however long it stays open. If you open a
  check-in before the team arrives, change its time.
- A first wake-up falls on the day of the last such time at or before the team may leave. If there's
  none, it's the next such time. So early in a long wait, it can be tomorrow's.
- A time that's typed over a saved wake-up is the nearest such time to that wake-up, or the earlier
  of two that are as near.
- Both leave out a day on which the time was an hour or more past when the form was opened. A
  wake-up that's less far past is due at once. The message names the day unless it's today.
- The chime has to be turned on each time that the page opens. It can only ring while the page is
  open and the device is awake.

### The radio report

- A report has whatever headquarters hasn't heard yet, corrections included. **Start reading** fixes
  its words and its time, and **I've read this out** marks just those words as heard.
- The fixed words stay through other screens and new entries, from any tab. Whatever is entered,
  corrected or undone meanwhile goes in the next report, even an Undo of the report before. A line
  under the script says that it's waiting.
- Cancel, a reload, replacing the log, or another tab marking a report as read drops the words and
  marks nothing.

### Sheets between checkpoints

A **sheet** is a text message that hands teams on. On the Radio screen, **For the next checkpoint**
shows yours and copies it. On the board, **Paste a sheet** takes in the previous checkpoint's, and
first shows what will change. **Both devices must use the same time zone.**

    From McGrath at 2027-03-01 03:00
    3 out 2027-03-01 02:52, 15 dogs, had long
    4 here
    5 scratched

A sheet has the present time, and a line for the latest stop of each team that has been here, in bib
order. A scratched team is "scratched" even once it has left. "had" gives the rests that the team
has finished, here or earlier, as none, short, long or both. Writing a sheet marks nothing as heard.

When you paste one, case, blank lines and extra spaces don't matter, and it works like this:

- For a team with no stop here, an "out" line makes or replaces its radioed departure, rests
  included. "here" or "scratched" takes the team off the trail.
- For a team that has a stop here, an "out" line sets only its radioed time and dogs, and the other
  lines change nothing. If that stop was under the wrong bib, delete it and paste the latest sheet
  again, to bring in the rests.
- The preview warns if an "out" line's rests differ from the earlier rests that the team will have,
  or if its dogs differ from the team's first check-in.
- A line is skipped if its bib isn't on the roster, or if the team's radioed departure is later than
  the sheet's time. A team without a line is left alone.
- A paste is one step of Undo, and is saved whole or not at all. It never alters a stop, a wait, a
  flag or the count of dogs.
- The same sheet straight again changes nothing and adds no step. A newer sheet with nothing new is
  still saved, so that its time keeps out older ones.
- A time in the hour that's repeated in the fall can be read an hour out. It's taken as the one that
  the log already has, or else as the later one that had come by then.

The whole sheet is refused, with the line and the reason, in any of these cases:

- Its heading is missing, or doesn't name the previous checkpoint.
- Its time is still to come, or is earlier than that of a sheet already saved in this log.
- A line can't be read, repeats a bib, has a dog count that a form would refuse, or has a time out
  after the sheet's time.

### Saving, tabs and taps

- The log is kept in this browser only, so download a backup to hand it to the next shift.
- A saved log or a backup is refused if its dogs don't add up, its stops overlap, its bibs don't fit
  or a penalty is out of range. That's checked each time that one is read. A file that was edited by
  hand and still adds up is believed.
- If a tab says that it couldn't save, keep to that tab and download a backup, since its entries
  can't be merged with another tab's.
- A form is refused if it would replace something that another tab has changed since it was opened.
- A double tap on a button that takes a row off a list counts as one tap.
- The message about an entry is hidden while a dialog is open, unless there's room beside it.

## What's proved

The proofs hold for every log. They cover what the log does with an **entry**, which is anything
that a form or a button records, and the lists and numbers that it works out. Undo, Redo, opening a
backup and erasing aren't entries, so they can clear a flag without a record, or take a record away.

The proofs take the times, counts and earlier rests that were entered as true, and say nothing about
a step that stops with an internal error (a panic). The files named here are in site/src/rules/.

**Dogs** (stop.stet, tally.stet, dropped.stet)

- Dogs arriving equal dogs departing plus dogs still here, in every stop and in the total.
- Each dog is counted where it is: gone in a team, flown out, here in a team or with the vets. Every
  dropped dog is on the right one of the Dogs screen's lists, once.

**Rests and penalties** (rests.stet, race.stet, rest_offer.stet, claims/penalties.stet)

- Short stops never add up to a rest. One is earned only by a single stay of the full length, and a
  stay earns both only where the short one is required.
- A team that leaves unflagged, and hasn't scratched, has had the rest that's required here.
- The adjustment is served exactly once, by the stop that earns the long rest. Nobody is held again
  for a rest that the log has as finished.
- The adjustments even out the start, provided that every bib number had its own starting slot.
- The rest that's worked out for a form to show is the one that the stop is held for, unless the
  team has scratched.
- A penalty adds exactly its minutes to its own stop's wait, unless the team has scratched. It
  alters no other stop's wait, no rest that's earned and no line of a sheet. A wait runs from the
  arrival, and without a penalty it's just the rest and the adjustment.

**Leaving early** (change.stet, rests.stet, visits.stet, report.stet, claims/flag_changes.stet)

- The log accepts any check-out of a team that's here, however early, as long as it isn't before the
  arrival and the dogs add up, counting any left with the vets.
- A team that leaves before its wait is over is flagged, to the minute and counting any penalty, and
  no other is. A stop that's marked as scratched has no wait.
- The board lists just those flags. The next report has each departure with its flag, unless that's
  already marked as heard.
- Only the four kinds of change under [Leaving early](#leaving-early) can add, alter or clear a past
  departure's flag.
- Each departure whose flag an entry clears or reduces gets exactly one record, with the details as
  they stood, and no other gets one. No entry alters or removes an older record.

**Entries** (change.stet, stale_forms.stet, claims/fit.stet, claims/outcome.stet,
claims/taking_back.stet)

- An entry is recorded as it was given, or is refused and changes nothing. The log refuses only one
  that conflicts with it, such as a stop that overlaps another.
- An entry alters nothing else, but to add those records. So a wake-up, a radioed time or a dog
  flown out never alters a stop's times, its counts in and out, its rest or its penalty.
- A check-in or a new radioed departure that's taken straight back leaves its team as it was, owing
  the same rests.
- A form that was left open can't undo a newer change to the place, the rules, a musher's name, a
  radioed time or a team's earlier rests, except by deleting the check-in that noted those rests.
  That check never stops a departure, and stops no form if the log hasn't changed since it opened.

**Sheets** (sheet.stet, change.stet, claims/outcome.stet, claims/handing_on.stet)

- A sheet has a line for the latest stop of each team that has been here, in bib order, and no
  other. It hands on just the rests that each team has finished.
- A team that's checked in after its "out" line was taken in isn't held again for those rests or
  their adjustment. It still owes any other, unless that's ticked on the roster or at the check-in.
- A paste never gives a team a rest that it didn't have just before, unless its line says so.
- A paste never alters a stop, a wait, a flag or the count of dogs. It's saved whole or not at all,
  and does to each team just what the rules above say.
- The log refuses a sheet from an earlier minute than one it has, and the same sheet straight again
  changes nothing.

**The board** (visits.stet, trail.stet)

- Its lists have just who they should, once each and in order of time. Those are the teams that are
  here, with scratched ones apart, the mushers here who asked to be woken, and the radioed teams
  that have yet to come in.
- No team is expected to come in at over twice the usual speed, or at under half of it. So one that
  would have been in an hour ago at half that speed is overdue, however the others ran.

**The report** (report.stet)

- Nothing is marked as heard that wasn't in the report being read, whatever has become of the log
  since. All of that report is marked, unless an earlier one was undone or redone meanwhile.
- The next report brings what's marked as heard up to date with every arrival, hold, dropped or
  flown-out dog, scratch and departure in the log.

It's also proved, in site/src/app.stet, that **Erase this log** erases nothing until you confirm it.
That rests on Stet's experimental model of a page.

## What's only tested

- **Getting from a form to an entry** is only tested. That includes reading a typed time, around
  midnight and when the clocks change, and the day of a wake-up. It includes a typed penalty, the
  roster, finding a team, the rests that are offered, double taps and the time of a change. Only
  tests show that a form sends what was typed, that a check-in saves the rest it shows, and that
  each form is checked against newer changes.
- **A sheet's text** is only tested: writing it, copying it, reading it, the preview with its
  warnings, and every refusal but that of an older sheet.
- **Keeping the log** is only tested: saving, backups, asking before a backup replaces the log, Undo
  and Redo, two tabs at once, and taking an entry back after others have followed it. So are fixing
  and dropping a report's words, and the line that says more news is waiting.
- **All that's drawn or worded** is only tested. That includes the Log's rows and CSV, the report's
  words, the warnings in forms, when a wake-up is due and the chime rings, and that no message
  covers a form on a phone.
- **The length of a typical run** is only tested, within its proved limits. So are each arrival
  estimate and the exact minute at which a team is overdue.

This command runs the proofs and the tests, some of which need Chromium:

    stet prove --thorough && stet test --thorough --scripts

The page tests compare what's shown with answers worked out by hand, and one of them follows the
example above. Rests, earlier rests, cleared flags and wake-ups are also compared with plain models,
and generated logs are saved and read back.

Three scripts in test/ drive the built site in Chromium. offline.mjs keeps a log with the server
gone, chime.mjs measures the chime and the wake lock, and largest.mjs works with 999 teams. Nobody
has tried a real phone, a real text message or another browser.

## The code

The code is in site/src/.

- rules/ has the log's types and rules, with no vars or views. Nothing in rules/claims/ runs: it has
  only what the claims mean, and proofs about them.
- logbook.stet holds the open log and the clock.
- A form in forms/ makes a `Change`, which is how an entry gets into the log.
- board/ and screens/ draw the log, and sheet_text.stet writes and reads a sheet.
- helpers.tests has the steps that the page tests share.

A new kind of `Change` needs an arm in claims/fit.stet and stale_forms.stet, and one in
claims/outcome.stet for whatever it alters. If it can lower a flag, it needs a `Cause` in
cleared_flags.stet too.

The page uses Stet's look, data table, dialogs, toasts, combobox, file button, icons and undo. It
leaves out tabs, because the screens are links that Back returns to. It leaves out menus and
tooltips, because a gloved hand wants every button labeled and in sight, and `relative_time`, which
rounds to one unit and can't follow the practice clock. Cleared flags and a sheet's preview are
cards and not a data table, since they have one order, and none should be sorted or paged out of
sight.
