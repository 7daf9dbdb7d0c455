# Sled Dog Checkpoint

The log for one village checkpoint of a sled dog race. It records teams in and out, counts their
dogs, and works out when each musher may leave. It runs in the browser with no server, and once it
has been loaded it opens without a connection. It's written in Stet, whose pages are experimental.

    stet run --watch    # serves it at http://127.0.0.1:8080
    stet release        # writes the site to site/dist, for any static host with HTTPS

## Using it

It opens on a practice night, which isn't saved, and whose clock you can skip ahead. **Start a real
log** asks for your checkpoint, the race's rules and the start list.

- **Board** shows who's coming in, who may leave next and who to wake. Check teams in and out here.
  **Change** declares a rest, records a scratch or corrects a slip. Type times as `0214` or `02:14`.
- **Dogs** accounts for every dog, and lists those that are with the vets.
- **Radio** writes a report of whatever headquarters hasn't heard yet, corrections included.
- **Log** has every stop, and downloads as CSV.
- **Setup** has the rules, the roster, backups and a light screen.

The log is kept in this browser only, so download a backup to hand it to the next shift. Times are
in the device's zone. The chime has to be turned on each time that the page opens, and can only ring
while the page is open and the device is awake.

## The rules that it keeps

The brief leaves the race's rules open, so these are modeled on the Iditarod's. Check them against
your own race's. A race that lets rest be banked in pieces doesn't fit.

- Each team owes one long rest (24 hours by default) and one short one (8). A musher declares one at
  any time during a stop, and it runs from the arrival. One of them can be required here, and then
  it's the only choice for a team that still owes it. A stop counts as one rest at most.
- Teams start in bib order. A team's **adjustment** is its head start on the last bib, and is added
  to its long rest. If that was finished at an earlier checkpoint, so was the adjustment.
- Rests from earlier checkpoints are noted with a radioed time or at the first check-in. Once a team
  has a stop here, they can only be changed on the roster in Setup.
- A team that leaves before its wait is over is flagged, and still owes the whole rest and the whole
  adjustment. A musher who withdraws a declared rest, or scratches, isn't flagged.
- Flags are worked out from the log, so these changes can add, alter or clear one after the team has
  left, and no others can:
  - correcting the time in, the time out, the declared rest, **Scratched here** or **Has left**, of
    that stop or an earlier one of the team's
  - deleting that stop or an earlier one of the team's
  - changing, on the roster, which rests the team had at earlier checkpoints
  - changing the race's rules
  - putting another log in this one's place, by Undo, Redo, a backup or erasing it
- A dropped dog is still at the checkpoint until it's flown out. A team that turns back makes a new
  stop, and its dogs are counted in again.
- An incoming team is due one typical run after its radioed departure. That's the median of the last
  five runs, or the distance at the usual speed until there's been one. An hour later it's overdue.

## What's proved

These hold for every input. The claims are in site/src/rules/.

- **Dogs arriving equal dogs departing plus dogs still here,** in every stop and in the total. A
  departure whose count doesn't add up is refused. (stop.stet, tally.stet)
- **Short stops never add up to a rest.** One is earned only by a single stay of the full length.
  (rests.stet)
- **The adjustment is served exactly once,** by the stop that earns the long rest. Nobody is held
  again for a rest that they've finished, and two teams that have served theirs have gained nothing
  from the order of the start. (rests.stet, race.stet)
- **An early departure is recorded and flagged.** No rest can get a departure refused. Every early
  one is marked, to the minute, and no other is. (change.stet, stop.stet, rests.stet)
- A change that's refused leaves the log as it was. (change.stet)
- Given the stops, the leaving order and the wake-up list are in order of time, and miss nobody who
  belongs on them. (visits.stet)
- Given the facts in the log and those already read, a report has just the difference. (report.stet)

## What's only tested

Everything that's drawn, and everything between a form and those rules: reading a typed time,
midnight and the nights when the clocks change, gathering the stops and facts for the lists, arrival
estimates, the report's words, saving, backups, Undo, two tabs at once, and when the chime rings.
The page tests read back the figures and compare them with answers worked out by hand, and the rules
are also run against a plain model with a stopwatch.

test/offline.mjs loads the built site once in Chromium, and then restarts the browser with the
server gone, and with one that never answers. It starts a log, checks a team in and reads every
screen. Nobody has listened to the chime, checked that it keeps a phone's screen on, or tried
another browser.

    stet prove --thorough && stet test --thorough --scripts    # some tests need Chromium

## The code

In site/src/, rules/ has no vars or views. logbook.stet holds the log and the clock. A form in
forms/ makes a `Change`, which is how an entry gets into the log, and board/ and screens/ draw it.

It uses Stet's look, data table, dialogs, toasts, combobox, file button, icons and undo. It leaves
out tabs, because the screens are links that Back returns to, and menus and tooltips, because a
gloved hand wants every button labeled and in sight. It leaves out `relative_time`, which rounds to
one unit and can't follow the practice clock.
