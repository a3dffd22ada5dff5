# Reviews

## 9 January 2027, of 75c3f1e
Three small bugs, and none loses an entry or lets the wrong person do anything. Times below are on 1 March 2027, in UTC, with shifts that change at 06:00 and 18:00. Each workaround is hourly, takes 10 minutes and was recorded at 09:00.

### Bugs, worst first
**1. After the page refuses an ending, its minutes count up, and the wrong time can be saved for good.**
- Input: in "End workaround", type 1.5 minutes and press "End it" at 18:59:10, which is refused. Type 60 at 19:00:02, and press again at 19:00:17.
- Right: the field stays at 60, and the ending is at 18:00 in the night shift's log. NOTES.md says that an ending's minutes count up "unless it's refused", and that "the dialog keeps what was typed".
- Seen, in Chromium too: the field turns to 61 by itself. The ending is at 17:59 in the day shift's log, and that handover no longer carries the workaround over.
- The count also starts after 721 or -1, in both this dialog and "Mark repaired", and after a note of 501 characters. In the ticket's case 4, if 720 is typed after 721 was refused, the field empties itself within a minute.

**2. A defect that came back gives time back again, though it was never repaired again.**
- Input: end LT-1 as repaired. Record the same check on LT-1 an hour later, log it, and withdraw it five hours after that.
- Right: "Already given back" stays at "0 min a shift, by 0 repairs". NOTES.md says that a check that comes back "gives nothing back until it's repaired again".
- Seen: it's 0 while LT-1 is back in force, and "2 h a shift, by 1 repair" once that's withdrawn.
- The model in src/random_days.tests expects this too, and it would suit a second record that was a mistake. So it may be the rule that should change.

**3. An ending that's sent again after an outage can be a minute late.**
- Input: with the network down, give 61 minutes and press "End it" at 19:00:45. Once the network is back, press again at 19:05:30.
- Right: 17:59, in the day shift's log. NOTES.md says that an entry or an ending that has to be sent again keeps its time.
- Seen: the field says 65, and the ending is at 18:00, which is the night shift's.

### For the owner to decide
Each of these follows NOTES.md or README.md, and each was tried.
- **An edit stops an ending from being put back (question 7).** A supervisor who adds the work order at 19:00 is then refused 16:30. So the day shift is shown for good as having left it overdue, which is what the ticket set out to cure.
- **So does a repeat, which nobody can strike out.** With a check at 10:00 struck out and its repeat at 10:05 left, the workaround reads "Not yet" done, but can't end at 09:30 "since it was checked at 10:05".
- **A mistyped ending is final.** 600 in place of 60 takes an overdue check off the last shift's handover. The dialog doesn't show the clock time that the minutes come to. Nor can a mistaken check be struck out once its workaround has ended.
- **An abnormal finding is refused if the workaround has just ended,** even if it was found before. So it reaches no list or log, and the operator is only asked to tell a supervisor.
- **Which of two operators logs first decides the clock.** Ann does a check at 10:00 and Bo at 10:15. If Bo logs first, his counts, the next is due at 11:15, and hers is the repeat. That sits badly with "in whatever order the entries arrive" in rule 1.
- **A first check is nearly always "Done late".** It's due as it's recorded, so one at 09:02 counts against the shift, though the walk alone may take longer.
- **A server clock that was fast leaves its mark.** After one that was 3 hours fast, a check done at 10:00 was next due at 13:00. A workaround recorded meanwhile could be neither logged nor ended at 10:00.
- **A new shift pattern redraws past handovers,** so a crew's report for 06:00 to 18:00 can no longer be read as it was.
- **Held-up minutes that pass 720 empty the field.** 715, and then 10 minutes offline, leaves "This is required" and no way to give that time.

### What else was tried, and held
- On the built server: a stranger, a viewer and an operator on the supervisor's calls, a cross-site request, and 20 entries at once for one check. Also a repeated call across `kill -9`, a second server on the same data, the previous build's data, odd text, and plan dates in the years 0 and 9999.
- With 2,000 workarounds, the list, ranking, handover and register each answered in under 70 ms. A data file that was cut short opened with what was left, and the server's log said so.
- In scenes: lost and late replies, a reload with a dialog open, a workaround joining a repair during an outage, and two supervisors editing at once. Also ticks across pages, odd addresses, and inviting an address that's in use.
- Screenshots of the ranking, the shift list and the handover at 820 px, the ranking at 1,200 px, and "Mark repaired" at 390 px.
- Not tried: years of checks, or a change of the clocks beyond what the tests cover.

## 9 January 2027, second review, of f96d8e4
The code is the same as above, so those three bugs are still open. This looked where that review didn't, and found three more small ones, another way into its first, and one that was only simulated. None loses an entry or lets the wrong person do anything. Workarounds are hourly unless it says otherwise.

### Bugs, worst first
**4. Searching a shift's log for "abnormal" misses the abnormal findings.**
- Input: log LT-1 with "Leak at the flange" and tick "Something was abnormal". Log PT-2 with "Nothing abnormal", unticked. On the handover, search the log for "abnormal".
- Right: LT-1's line is found, since it reads "Abnormal Leak at the flange" and the search finds the other words on a line, such as "On time".
- Seen, in Chromium: only PT-2's "Nothing abnormal" is listed, though the screen counts 1 abnormal finding. In `busy_station()`, the day shift of 2 March gives "No results". Its finding is on the last of three pages, and no filter or sort picks it out.

**5. On the night that the clocks go back, a refusal gives a reason that makes no sense.**
- Input: in Europe/London on 31 October 2027, record and log LT-1 at 00:10, and log it at 01:10 BST and at 01:10 GMT. At 01:20 GMT, end it 40 minutes ago.
- Right: it's refused, in words that say why, as the ticket asks. So the two times have to be told apart.
- Seen: "LT-1 can't have ended at 01:40, since it was checked at 01:10." The history has two checks at "31 Oct 2027, 01:10", and the one that's logged at 01:10 BST is answered with a next due time of "01:10". What's saved is right.

**6. An open "Mark repaired" can turn into another work order's, and keep its minutes.**
- Input: from the ranking open WO-7, then Repairs, then WO-8. Press "Mark repaired" and type 90 minutes. Go back two pages in one step, as the Back button's menu does.
- Right: WO-7's screen with no dialog, or at least one that starts at 0.
- Seen, in Chromium: the dialog asks "Mark WO-7 repaired?", with WO-7's workarounds ticked and WO-8's 90 minutes. The note is emptied.

**Bug 1 has a likelier way in.** Type 60 minutes and press "End it" without choosing a reason. It's refused with "This is required", and a minute later the field says 61, in Chromium too.

### Seen only in a simulation
**A held-up check loses its time if the device sleeps.** NOTES.md says that an entry that has to be sent again keeps its time.
- Input: with the network down, press "Log it" at 10:00. Let 40 minutes go by while the page's timers stand still, and press again once the network is back.
- Seen: the field still says 0, and the check is saved as done at 10:40 and next due at 11:40, with no warning. If the timers run, it's 10:00 and 11:00, which is right.
- That was `move_clock(40m)` in a scene. In Chromium, moving the page's date on by 40 minutes didn't add to the field either. No device was really put to sleep, so try it on the station's own tablets.

### For the owner to decide
- **Enter ends a whole repair.** "Mark repaired" opens with all ticked and the focus on the first box. So Enter on a box, meant to untick it, ends them all for good. So does pressing Enter twice on the button, 0.2 seconds apart.
- **A real check stops counting if a mistaken one came just before it.** On a 4-hourly check, Ann logs the wrong item at 13:00, and Bo's real check at 13:05 is a repeat. Once hers is struck out, the list says "Last done 09:00" and overdue, and doesn't mention his.
- **The handover changes shift while it's being read.** Opened from the top bar at 17:50, it has become the night shift's empty report by 18:01, just as the crews go through it.
- **The log shows 25 lines at a time, even to print.** On 2 March in `busy_station()` that's 25 of 57, without the abnormal finding. "Earlier shift" also stays on the page number that was open, so that shift's latest lines are passed over.
- **A sign-in lasts 30 days, even on a screen that's left open.** A list on the control room's wall then turns into a sign-in form.

### What else was tried, and held
- Five years of hourly checks on 20 workarounds, which is 876,000. The built server started in under 3 seconds and peaked at about 360 MB, and each call that was timed took 20 ms or less. The data was written by a copy that could backdate it.
- Every handover of 2025 in that data, in London, New York and Lord Howe, with shifts that start in the hour that's skipped or repeated. Each time, the totals and the logs came to the year's 175,200 checks.
- Two supervisors demoting each other at once, 20 times. Links after a second invitation, a disabling or their sender's demotion. A disabled person's address in ADMIN_EMAIL, and inviting with no mail settings.
- A full disk, a power cut, a dialog that's opened offline, and being disabled with one open. Also a reload or Back in the record form, and odd zones, days and page numbers.
- In Chromium, typing dates a key at a time, and eight screens at 12 widths from 360 to 1,920 px, with long names and large figures. No page scrolled sideways, and nor did the ranking. The history and the shift's log did, with a long link in a note, and so did the register at 769 px.
- Not tried: a backup or `stet deploy docker`, whose tool isn't installed here, a real mail relay, or any browser but Chromium.
