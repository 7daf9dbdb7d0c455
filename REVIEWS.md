# Reviews

## 2027-01-09, at e0b4799

I drove the built page in Chromium, on Alaska time, at sizes from a small phone to a desktop. I
found two small bugs, both in forms, and nothing wrong in the proved rules.

### Bugs, worst first

Both start on the practice night, at Mon 02:00.

**1. Moving a wake-up by 15 minutes moves it by a day.**

- Input: check bib 6 in for the 24-hour rest, and set his wake-up to `0400`, which is Mon 04:00.
  Give him a penalty of 120. Open **Wake-up** again, type `0415` over 04:00, and save.
- Right answer: Mon 04:15. The wake-up was for Monday, and nobody touched the day. The ticket says
  that a penalty leaves a wake-up where it was set.
- What it did: it saved Tue 04:15, and said "Bib 6 will be woken at 04:15." At Mon 04:20 he wasn't
  due. The form's date and its small "in 26 h 15 min" did change, and the list says "Tue", but
  nothing warns. Ingrid's 03:25, retyped as `0330` after a penalty of 1440, goes to Tuesday too.

**2. A check-in that shows no rest saves one, and the musher can be flagged for it later.**

- Input: open bib 6's check-in, tap **24-hour rest**, and then tick **Had their 24 hours**. The form
  now has **None** pressed, and says "Free to go at any time". Record it, and check him out at
  02:00. Then untick **Had their 24 hours** for him on the roster.
- Right answer: he owes the rest again, and has no flag. No rest is required here, and the form
  said None when it was saved. He isn't flagged if, before he leaves, the **None** that's already
  pressed in his Change form is tapped and saved.
- What it did: the board flags "Sam Nickoli, 24 h 20 min early, out at 02:00".

### For the owner to decide

I saw each of these. They may be deliberate, but could hurt somebody.

1. **One slow team hides an overdue one.** On an 18-mile leg at 8 mph, Ada is radioed out at 16:00
   and Tor at 22:00. At 02:00 Tor is 1 h 45 min overdue. Check in Ada, who camped, as the first
   arrival. Tor is now due at 08:00, and the report doesn't call him overdue. Fast runs are left out
   of the estimate, but slow ones aren't.
2. **A later sheet can't take back a deleted stop.** McGrath sends "3 out …, had long", finds that
   it was the wrong bib, deletes the stop and sends a new sheet, which has no line for bib 3.
   Takotna says "Nothing is new", still expects bib 3, and lets her skip its required 24 hours.
3. **Unused bib numbers count as starts.** With bibs 1, 2 and 20 starting 2 minutes apart, bib 1's
   adjustment is 38 min and not 4. That's right only if the race leaves those slots empty.
4. **A new wake-up early in a long rest is taken for tomorrow.** With 70 teams, bib 2 comes in at
   02:00 for the 24 hours. Typing `0400` sets Tue 04:00, and the message leaves out the day.
5. **An older backup never corrects headquarters.** Take a backup, read out an early departure, and
   open the backup. The team is here again, and the next report has no "Disregard".
6. **A penalty can be over before it's given,** as the ticket's rule has it. Wes came in at 01:12.
   Given 30 at 02:00, he's "Free to go since 01:42", with no warning. A judge who says "another 30
   minutes" would mean 02:30.
7. **A penalty that's skipped is only flagged,** which is README.md's open question. Ingrid, given
   30 and out at 04:30, is 25 min early. Her line on the sheet is "had short", with no sign of that.
8. **Of two sheets from one minute, the last one pasted wins,** so the older can undo a correction.
   The preview does show the change.
9. **On a small phone, a refusal can be out of sight.** At 375 by 667, type `1:30` as Ingrid's
   penalty and press Enter. The form stays open, and the reason is below the bottom of the screen.

### Tried, and nothing found

- 664 random steps through the page, compared after each with a model of my own: check-ins, turning
  back, rests, penalties, scratches, deletions, required rests, Undo and Redo, and check-outs a
  minute either side of a release. Waits, flags, the number of records, dogs and sheets all agreed.
- Odd penalties, dog counts, dates, names and sheets, the CSV, and a penalty across the spring
  change of the clocks.
- Two tabs, a frozen tab, Back to a cached page, a killed browser, full storage, a saved log or a
  backup that's cut short, and logs and backups made by two older builds.
- Double taps that land on **Erase** or on a form's controls. The second is dropped for half a
  second. No message covered a form, at five widths.

I didn't try a real phone, another browser or the chime's sound.
