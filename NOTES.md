# Notes

## Open questions about the spec
Each says what the app does today, and keeps its number when others are settled.

5. **Can one repair end several workarounds?** Each workaround is ranked as a repair of its own. To
   see what several would free together, tick them on the Repairs screen.

## Who may do what
| | Viewer | Operator | Supervisor |
|-|-|-|-|
| See the shift list, the handovers, the ranking and every history | yes | yes | yes |
| Log a check, or add a note | | yes | yes |
| Strike out the check that was logged last, of those that count | | their own, up to 12 hours after logging it, unless it was abnormal | anyone's, at any time |
| Record, edit and end a workaround | | | yes |
| Set the station's shifts | | | yes |
| Invite and rename people, give roles and see email addresses | | | yes |

A viewer is someone such as a maintenance planner. Nobody joins without an invitation, and someone
who isn't signed in sees nothing about the station.

An invitation belongs to whoever sent it last. Disabling or demoting a supervisor withdraws those of
theirs that haven't been accepted, for good. One from before senders were recorded belongs to nobody
until it's sent again.

## Rules that must always hold
1. Each check falls due one interval after it was last done, in whatever order the entries arrive.
2. A shift change never resets that clock, and nor does a change to the shift pattern.
3. Only a supervisor can record, edit or end a workaround.
4. Two operators who log the same due check count once, and a check that's done and logged when it's
   due always counts.
5. What the second of them found is kept, beside the check that counts.
6. Nobody logs a check in someone else's name, ahead of time, or on a workaround that has ended.
7. The record is never rewritten. A logged check can't be edited, one that's struck out stays in the
   history, earlier timings are kept, and a workaround that has ended stays as it was. Each entry
   says who really made it, and when.
8. A shift's burden counts each check once: those that were done in it, and those still to come.
9. No repair is ranked below one that would free less time.
10. Nothing about a workaround changes without a lasting record of who changed it, and when.

## Other rules that a user would notice
- Times are kept to the minute, and shown in the station's time zone, which is UTC until it's set.
- A check can be logged up to 12 hours after it was done. The clock runs from when it was done.
- The first check is due as soon as the workaround is recorded. A check is overdue from the minute
  after it falls due. An early one restarts the clock, unless it's a repeat.
- An entry is a repeat if it was done less than half an interval before or after a check that counts,
  or less than a whole interval if that check was logged after the operator opened the item. That
  goes by the interval when the entry was done or when it's logged, whichever is shorter.
- Any other entry counts. One that's logged out of order doesn't move the clock.
- A check is late or on time by the one that was done just before it, so logging or striking out a
  forgotten check can change the next one's lateness.
- Once an operator has pressed Log it, the dialog's minutes count up by themselves, so an entry
  that has to be sent again keeps its time.
- A check has to take less time than its interval.
- A new interval runs from the last check. A check is late or on time by the interval that it had
  until the minute that it was done, so a shorter one can make the next check late at once. New
  minutes apply only to checks that are logged later.
- The same check on the same tag can't be in force twice. That goes by their words, apart from case
  and how much space is around them. A duplicate that's in force already can still be logged, edited
  and ended. A defect that comes back is recorded afresh.
- An edit to the tag, defect, task, location or work order gets a line in the history and in that
  shift's handover, with the old and new words of each field that changed. The clock carries on. A
  save that changes nothing leaves no line.
- A workaround ends as repaired or withdrawn. Only a repair counts as time given back. If the same
  check on the same tag comes back, it gives nothing back until it's repaired again, and then once.
- An abnormal finding needs a note. It stays at the top of the shift list for the shift in which
  it's logged and the next, whenever it was found. The newest report is first.
- A note or a repeat doesn't move the clock or add to the burden. A repeat never takes the place of a
  check that's struck out.
- Strike out and Undo are offered only while that person may use them.
- An entry that arrives after its workaround has ended is refused, even if it was done before.
- A past handover changes if one of its checks is logged late or struck out. It shows a workaround's
  present tag and task, with the timing that it had then.
- A check belongs to the shift in which it's done. One on the dot of a handover is the new shift's.
- The burden expects each check to be done when it's due, and an overdue one to be done now, once.
- A repair's saving is an average, so it can differ from the burden on any one shift. Of two that
  would free the same time, the older is ranked first.
- Shifts follow the wall clock, and intervals don't. So when the clocks change, one shift is longer
  or shorter, and a daily check moves by as much on the clock.
- A line of the log is under the time that it happened, and says if it was logged or struck out later.
- A dialog with a form closes on Cancel or Escape, and not on a click beside it.
- The shift list warns if it hasn't been updated for two minutes.
