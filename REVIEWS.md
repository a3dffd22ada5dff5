# Reviews

## 9 January 2027, of 75c3f1e
Three small bugs, and none loses an entry or lets the wrong person do anything. Times below are on 1 March 2027, in UTC, with shifts that change at 06:00 and 18:00. Each workaround is hourly, takes 10 minutes and was recorded at 09:00.

### Bugs, worst first
**1. After the page refuses an ending, its minutes count up, and the wrong time can be saved for good.**
- Input: in "End workaround", type 1.5 minutes and press "End it" at 18:59:10, which is refused. Type 60 at 19:00:02, and press again at 19:00:17.
- Right: the field stays at 60, and the ending is at 18:00 in the night shift's log. NOTES.md says that an ending's minutes count up "unless it's refused", and that "the dialog keeps what was typed".
- Seen, in Chromium too: the field turns to 61 by itself. The ending is at 17:59 in the day shift's log, and that handover no longer carries the workaround over.
- The count also starts after 721 or -1, in both this dialog and "Mark repaired", and after a note of 501 characters. In the ticket's case 4, if 720 is typed after 721 was refused, the field empties itself within a minute.

**2. A defect that came back gives time back again, though it was never repaired again.**
- Input: end LT-1 as repaired. Record the same check on LT-1 an hour later, log it, and withdraw it five hours after that.
- Right: "Already given back" stays at "0 min a shift, by 0 repairs". NOTES.md says that a check that comes back "gives nothing back until it's repaired again".
- Seen: it's 0 while LT-1 is back in force, and "2 h a shift, by 1 repair" once that's withdrawn.
- The model in src/random_days.tests expects this too, and it would suit a second record that was a mistake. So it may be the rule that should change.

**3. An ending that's sent again after an outage can be a minute late.**
- Input: with the network down, give 61 minutes and press "End it" at 19:00:45. Once the network is back, press again at 19:05:30.
- Right: 17:59, in the day shift's log. NOTES.md says that an entry or an ending that has to be sent again keeps its time.
- Seen: the field says 65, and the ending is at 18:00, which is the night shift's.

### For the owner to decide
Each of these follows NOTES.md or README.md, and each was tried.
- **An edit stops an ending from being put back (question 7).** A supervisor who adds the work order at 19:00 is then refused 16:30. So the day shift is shown for good as having left it overdue, which is what the ticket set out to cure.
- **So does a repeat, which nobody can strike out.** With a check at 10:00 struck out and its repeat at 10:05 left, the workaround reads "Not yet" done, but can't end at 09:30 "since it was checked at 10:05".
- **A mistyped ending is final.** 600 in place of 60 takes an overdue check off the last shift's handover. The dialog doesn't show the clock time that the minutes come to. Nor can a mistaken check be struck out once its workaround has ended.
- **An abnormal finding is refused if the workaround has just ended,** even if it was found before. So it reaches no list or log, and the operator is only asked to tell a supervisor.
- **Which of two operators logs first decides the clock.** Ann does a check at 10:00 and Bo at 10:15. If Bo logs first, his counts, the next is due at 11:15, and hers is the repeat. That sits badly with "in whatever order the entries arrive" in rule 1.
- **A first check is nearly always "Done late".** It's due as it's recorded, so one at 09:02 counts against the shift, though the walk alone may take longer.
- **A server clock that was fast leaves its mark.** After one that was 3 hours fast, a check done at 10:00 was next due at 13:00. A workaround recorded meanwhile could be neither logged nor ended at 10:00.
- **A new shift pattern redraws past handovers,** so a crew's report for 06:00 to 18:00 can no longer be read as it was.
- **Held-up minutes that pass 720 empty the field.** 715, and then 10 minutes offline, leaves "This is required" and no way to give that time.

### What else was tried, and held
- On the built server: a stranger, a viewer and an operator on the supervisor's calls, a cross-site request, and 20 entries at once for one check. Also a repeated call across `kill -9`, a second server on the same data, the previous build's data, odd text, and plan dates in the years 0 and 9999.
- With 2,000 workarounds, the list, ranking, handover and register each answered in under 70 ms. A data file that was cut short opened with what was left, and the server's log said so.
- In scenes: lost and late replies, a reload with a dialog open, a workaround joining a repair during an outage, and two supervisors editing at once. Also ticks across pages, odd addresses, and inviting an address that's in use.
- Screenshots of the ranking, the shift list and the handover at 820 px, the ranking at 1,200 px, and "Mark repaired" at 390 px.
- Not tried: years of checks, or a change of the clocks beyond what the tests cover.
