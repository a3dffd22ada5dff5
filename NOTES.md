# Notes

## Open questions about the spec
The brief leaves these open. Each says what the app does today. Questions 1 and 6 to 10 each name a
harm that the rules allow, so settle those before a release.

1. **When are two entries "the same due check"?** When both operators answered the same item on the
   list, however far apart they saved. That is, the second opened it before the first was logged,
   even if some other check was struck out meanwhile. Also when the second says that it was done
   within 30 minutes after the first, or half the interval if that's shorter, or at any time before.
   - So a real check can be lost. If an hourly check of 09:00 is logged at 12:00, while someone else
     has the item open, their 12:00 check is a repeat and the list stays overdue. And once 12:00 is
     logged, forgotten checks of 10:00 and 11:00 are repeats, which the burden leaves out.
   - And one can count twice. Two operators who finish a daily check 30 minutes apart both count, if
     the second opens it after the first has logged it. They're warned that it's early.
   - The alternative is to go by the times alone: entries within half an interval are one check, and
     any others count, in whatever order they're logged.
2. **When is the first check due?** As soon as the workaround is recorded, since nobody has done it.
3. **Is there a grace period?** No. A check is overdue from the minute after it falls due.
4. **May a check be done early?** Yes. It counts, and the next is due one interval after it.
5. **Can one repair end several workarounds?** Each workaround is ranked as a repair of its own. To
   see what several would free together, tick them on the Repairs screen.
6. **May an edit change what a workaround is?** Yes, and only a new timing leaves a record. Changing
   the tag and the task takes the old check off the list with no ending, relabels its history, and
   gives the new check the old one's clock. A dialog that's open goes on showing the old task. The
   alternative is to keep each edit in the history, or to allow a new tag only by recording afresh.
7. **How far back may checks be struck out?** With no limit, one after another. So an operator can
   unwind a run of their own checks days later, which changes those handovers and takes down their
   abnormal findings. Only the history and those past handovers show it. The alternative is to leave
   a strike to a supervisor after 12 hours, or if the finding was abnormal.
8. **Does a repeat take the place of a check that's struck out?** No. The check is due again, and
   counts for nothing until it's logged again, though the second operator did it. The alternative is
   to count their entry.
9. **Is a check late if a shorter interval has just made it overdue?** Yes. Going from four hours to
   one, three hours after a check, makes the next two hours late even if it's done a minute later.
   The alternative is to measure lateness from the edit.
10. **What about a check that's done just before its workaround ends?** If it's logged afterward it's
    refused, even with an abnormal finding, and the operator is asked to tell the supervisor. The
    alternative is to keep it as a note.
11. **Should a supervisor's invitations end when they're disabled?** They don't, even one to be a
    supervisor. People lists them, and any supervisor can withdraw them.
12. **Should a new shift pattern or time zone regroup past shifts?** It does, so past handovers
    change. The alternative is to keep the earlier settings, as earlier timings are kept.

## Who may do what
| | Viewer | Operator | Supervisor |
|-|-|-|-|
| See the shift list, the handovers, the ranking and every history | yes | yes | yes |
| Log a check, or add a note | | yes | yes |
| Strike out a workaround's latest check | | their own | anyone's |
| Record, edit and end a workaround | | | yes |
| Set the station's shifts | | | yes |
| Invite and rename people, give roles and see email addresses | | | yes |

A viewer is someone such as a maintenance planner. Nobody joins without an invitation, and someone
who isn't signed in sees nothing about the station.

## Rules that must always hold
1. Each check falls due one interval after it was last done.
2. A shift change never resets that clock, and nor does a change to the shift pattern.
3. Only a supervisor can record, edit or end a workaround.
4. Two operators who log the same due check count once.
5. What the second of them found is kept, beside the check that counts.
6. Nobody logs a check in someone else's name, ahead of time, or on a workaround that has ended.
7. The record is never rewritten. A logged check can't be edited, one that's struck out stays in the
   history, earlier timings are kept, and a workaround that has ended stays as it was. Each entry
   says who really made it, and when.
8. A shift's burden counts each check once: those that were done in it, and those still to come.
9. No repair is ranked below one that would free less time.

## Other rules that a user would notice
- Times are kept to the minute, and shown in the station's time zone, which is UTC until it's set.
- A check can be logged up to 12 hours after it was done. The clock runs from when it was done.
- Once an operator has pressed Log it, the dialog's minutes count up by themselves, so an entry
  that has to be sent again keeps its time.
- A check has to take less time than its interval.
- A new interval runs from the last check. A check is late or on time by the interval that it had
  until the minute that it was done. New minutes apply only to checks that are logged later.
- The same check on the same tag can't be in force twice. That goes by their words, apart from case
  and any spaces at the ends. A defect that comes back is recorded afresh.
- A workaround ends as repaired or withdrawn. Only a repair counts as time given back. If the same
  check on the same tag comes back, it gives nothing back until it's repaired again, and then once.
- An abnormal finding needs a note. It stays at the top of the shift list for the shift in which
  it's logged and the next, whenever it was found. The newest report is first.
- A note or a repeat doesn't move the clock or add to the burden.
- An entry from a dialog that was open during a strike still counts, unless another check has been
  logged since and stands.
- A past handover changes if one of its checks is logged late or struck out. It shows a workaround's
  present tag and task, with the timing that it had then.
- A check belongs to the shift in which it's done. One on the dot of a handover is the new shift's.
- The burden expects each check to be done when it's due, and an overdue one to be done now, once.
- A repair's saving is an average, so it can differ from the burden on any one shift. Of two that
  would free the same time, the older is ranked first.
- Shifts follow the wall clock, and intervals don't. So when the clocks change, one shift is longer
  or shorter, and a daily check moves by as much on the clock.
- A line of the log is under the time that it happened, and says if it was logged or struck out later.
- A dialog with a form closes on Cancel or Escape, and not on a click beside it.
- The shift list warns if it hasn't been updated for two minutes.
