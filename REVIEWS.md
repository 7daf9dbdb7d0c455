# Reviews

## 2027-01-09, at e0b4799

I drove the built page in Chromium, on Alaska time, at sizes from a small phone to a desktop. I
found two small bugs, both in forms, and nothing wrong in the proved rules.

### Bugs, worst first

Both start on the practice night, at Mon 02:00.

**1. Moving a wake-up by 15 minutes moves it by a day.**

- Input: check bib 6 in for the 24-hour rest, and set his wake-up to `0400`, which is Mon 04:00.
  Give him a penalty of 120. Open **Wake-up** again, type `0415` over 04:00, and save.
- Right answer: Mon 04:15. The wake-up was for Monday, and nobody touched the day. The ticket says
  that a penalty leaves a wake-up where it was set.
- What it did: it saved Tue 04:15, and said "Bib 6 will be woken at 04:15." At Mon 04:20 he wasn't
  due. The form's date and its small "in 26 h 15 min" did change, and the list says "Tue", but
  nothing warns. Ingrid's 03:25, retyped as `0330` after a penalty of 1440, goes to Tuesday too.

**2. A check-in that shows no rest saves one, and the musher can be flagged for it later.**

- Input: open bib 6's check-in, tap **24-hour rest**, and then tick **Had their 24 hours**. The form
  now has **None** pressed, and says "Free to go at any time". Record it, and check him out at
  02:00. Then untick **Had their 24 hours** for him on the roster.
- Right answer: he owes the rest again, and has no flag. No rest is required here, and the form
  said None when it was saved. He isn't flagged if, before he leaves, the **None** that's already
  pressed in his Change form is tapped and saved.
- What it did: the board flags "Sam Nickoli, 24 h 20 min early, out at 02:00".

### For the owner to decide

I saw each of these. They may be deliberate, but could hurt somebody.

1. **One slow team hides an overdue one.** On an 18-mile leg at 8 mph, Ada is radioed out at 16:00
   and Tor at 22:00. At 02:00 Tor is 1 h 45 min overdue. Check in Ada, who camped, as the first
   arrival. Tor is now due at 08:00, and the report doesn't call him overdue. Fast runs are left out
   of the estimate, but slow ones aren't.
2. **A later sheet can't take back a deleted stop.** McGrath sends "3 out …, had long", finds that
   it was the wrong bib, deletes the stop and sends a new sheet, which has no line for bib 3.
   Takotna says "Nothing is new", still expects bib 3, and lets her skip its required 24 hours.
3. **Unused bib numbers count as starts.** With bibs 1, 2 and 20 starting 2 minutes apart, bib 1's
   adjustment is 38 min and not 4. That's right only if the race leaves those slots empty.
4. **A new wake-up early in a long rest is taken for tomorrow.** With 70 teams, bib 2 comes in at
   02:00 for the 24 hours. Typing `0400` sets Tue 04:00, and the message leaves out the day.
5. **An older backup never corrects headquarters.** Take a backup, read out an early departure, and
   open the backup. The team is here again, and the next report has no "Disregard".
6. **A penalty can be over before it's given,** as the ticket's rule has it. Wes came in at 01:12.
   Given 30 at 02:00, he's "Free to go since 01:42", with no warning. A judge who says "another 30
   minutes" would mean 02:30.
7. **A penalty that's skipped is only flagged,** which is README.md's open question. Ingrid, given
   30 and out at 04:30, is 25 min early. Her line on the sheet is "had short", with no sign of that.
8. **Of two sheets from one minute, the last one pasted wins,** so the older can undo a correction.
   The preview does show the change.
9. **On a small phone, a refusal can be out of sight.** At 375 by 667, type `1:30` as Ingrid's
   penalty and press Enter. The form stays open, and the reason is below the bottom of the screen.

### Tried, and nothing found

- 664 random steps through the page, compared after each with a model of my own: check-ins, turning
  back, rests, penalties, scratches, deletions, required rests, Undo and Redo, and check-outs a
  minute either side of a release. Waits, flags, the number of records, dogs and sheets all agreed.
- Odd penalties, dog counts, dates, names and sheets, the CSV, and a penalty across the spring
  change of the clocks.
- Two tabs, a frozen tab, Back to a cached page, a killed browser, full storage, a saved log or a
  backup that's cut short, and logs and backups made by two older builds.
- Double taps that land on **Erase** or on a form's controls. The second is dropped for half a
  second. No message covered a form, at five widths.

I didn't try a real phone, another browser or the chime's sound.

## 2027-01-09, second review, at e6e0f2a

I drove the built page in Chromium, on Alaska time, and looked where the review above didn't. I
found three small bugs, and nothing wrong in the proved rules. The code is the same, so that
review's two bugs are still open.

"Takotna" is a new real log, 18 miles from McGrath, with the default rules and teams 1 Ada, 2 Tor,
3 June, 4 Wes and 16 Ravi. Its time is Mon 2027-03-01 09:00 unless another is given.

### Bugs, worst first

**1. A sheet that says "had none" can let a team off its required 24 hours.**

- Input: Takotna, with the long rest required. Tick June's **Had their 24 hours** on the roster by
  mistake. Enter her as radioed out at 08:00 with 15 dogs, and untick it in that form. The roster
  now has no tick, and her check-in would hold her until Tue 09:26. Then paste this, and check her
  in:

      From McGrath at 2027-03-01 08:30
      3 out 2027-03-01 08:00, 15 dogs, had none

- Right answer: nothing is new, and she's held until Tue 09:26. The log and the sheet both say that
  she has had no rest. README.md lets a roster's tick stay, but this one had been taken off.
- What it did: the paste gave her the rest. She was "Free to go", left unflagged, and went on the
  next sheet as "had long", so her adjustment is never served. The preview does say "Has had the
  24-hour rest", but its warning puts that down to the roster, which shows no tick.

**2. On a small phone, a double tap removes two dropped dogs.**

- Input: the practice night, at 375 by 667. Drop a second dog, Moose, from bib 5. Open her
  **Change** form, scroll until Bandit's row is in the middle of the screen, and double-tap its ×.
  Taps 120 ms and 300 ms apart both do it. Save.
- Right answer: only Bandit goes, and Moose is still with the vets. The page drops the second half
  of a double tap on its other lists.
- What it did: both rows went. Moose is off the vets' list and is counted as in the team, and the
  message says only "Bib 5's stop was changed." It depends on where the form is scrolled to: I also
  saw it once at 1366 by 650, and not at 390 by 844.

**3. The day before the clocks go forward, a wake-up is set a day early.**

- Input: Takotna, on Sat 2027-03-13 at 12:00. Check Ada in for the 24-hour rest, so she may leave on
  Sun at 13:30. Open **Wake-up**, which offers Sun 12:30, type `1300` and save.
- Right answer: Sun 13:00, 30 minutes before she may leave. A week earlier, every time that I typed
  in the last hour of her rest was taken for Sunday.
- What it did: it saved Sat 13:00, and called for her to be woken an hour into her rest. There's
  then no wake-up for Sunday. Each time that I tried from `1231` to `1330` went to Saturday. The
  form does say "23 h 30 min before they may leave", but the message is "will be woken at 13:00".

### For the owner to decide

I saw each of these. They may be deliberate, but could hurt somebody.

1. **A wait that grows by 2 minutes costs a finished 24 hours.** On the practice night, check June
   out on time at 02:52. Then raise the last bib from 16 to 17, for a team that was left off. She's
   flagged 2 min early, and her line on the sheet becomes "had none". The form warns of flags, but
   not that a rest will be owed again.
2. **So does a check-out that's opened a minute too soon.** At Takotna, Ravi may leave on Tue at
   09:00. Open his check-out at 08:59, and record it at 09:02 as he goes. He's 1 min early, and "had
   none". The form warns of that, and "now" in a form is as you settled it.
3. **Undo after a report forgets what headquarters heard.** Check Ada in by mistake, and read that
   out. Tap **Undo** to take her back, which undoes the report instead, and says so. Delete her
   stop. The next report has no "Disregard", so headquarters still has her here.
4. **A team can come in before it left the last checkpoint.** On the practice night, Otto was
   radioed out at 01:16. Checked in at `2000` for the 8 hours, he's in on Sun at 20:00 and may leave
   at 04:00. Nothing warns that the two times disagree.
5. **A new radioed time over 12 hours after the old one goes back a day.** On the practice night,
   Sam left on Sun at 20:12. Say he turned back, and sets out again on Mon at 10:50. Typed over the
   old time at 11:00, that's saved as Sun 10:50, and he's at once 18 h 4 min overdue.
6. **A team that quits on the trail comes back with the next sheet.** After "They aren't on the
   trail after all", a newer sheet with the same line puts it back, as the preview says, and the
   report calls it overdue.
7. **A scratched musher can't leave every dog with the vets.** A check-out with 0 dogs is refused.
8. **A heading in a start list can become a team.** "38 teams signed up", above bibs 1 to 8, became
   bib 38 and the last to start. Bib 1's adjustment was 1 h 14 min and not 14 min.
9. **Two copies of the site on one host share one log.** A log that was started in one folder opened
   in the other, so a copy that's put up for training would write in the real one.

### Tried, and nothing found

- 1,200 random steps through the page, with 98 reports, some with an entry made during the reading.
  A listener of my own wrote down the words, and struck out each of 186 "Disregard"s. Every one
  quoted something that had been said, and the listener ended up with just what was in the log.
- A new build put on the server during a reading, with the old and the new open in two tabs. The
  log, the report's words and the chime's switch were all kept.
- A change of time zone while the page is open, four other locales, storage that's blocked
  outright, and one backup chosen twice.
- Typos in counts and miles, dates typed by keyboard, half an emoji in a dog's name, the pickers by
  keyboard, and sorting and searching the Log.
- Double taps on a button that closes a form, at four sizes. No screen spills sideways at 320 by
  568, or on a phone that's on its side.
- 999 teams with 4,995 dropped dogs and 999 wake-ups due. The slowest step took about a second.

I didn't try a real phone, another browser or a screen reader.
