# Notes

## Open questions about the spec
None are open. The next is number 8.

## Who may do what
| | Viewer | Operator | Supervisor |
|-|-|-|-|
| See the shift list, the handovers, the ranking, each repair and every history | yes | yes | yes |
| Log a check, or add a note | | yes | yes |
| Strike out the check that was logged last, of those that count | | their own, up to 12 hours after logging it, unless it was abnormal | anyone's, at any time |
| Record, edit and end a workaround | | | yes |
| Change a repair's plan, or mark it repaired | | | yes |
| Set the station's shifts | | | yes |
| Invite and rename people, give roles and see email addresses | | | yes |

A viewer is someone such as a maintenance planner. Nobody joins without an invitation, and someone
who isn't signed in sees nothing about the station.

An invitation belongs to whoever sent it last. Disabling or demoting a supervisor withdraws those of
theirs that haven't been accepted, for good. One from before senders were recorded belongs to nobody
until it's sent again.

## Rules that must always hold
1. Each check falls due one interval after it was last done, in whatever order the entries arrive.
2. A shift change never resets that clock, and nor does a change to the shift pattern.
3. Only a supervisor can record, edit or end a workaround.
4. Two operators who log the same due check count once, and a check that's done and logged when it's
   due always counts.
5. What the second of them found is kept, beside the check that counts.
6. Nobody logs a check in someone else's name, ahead of time, or on a workaround that has ended.
7. The record is never rewritten. A logged check can't be edited, one that's struck out stays in the
   history, earlier timings are kept, and a workaround that has ended stays as it was. Each entry
   says who really made it, and when.
8. A shift's burden counts each check once: those that were done in it, and those still to come.
9. Every workaround in force is in exactly one repair, and no repair is ranked below one that would
   free less time.
10. Nothing about a workaround changes without a lasting record of who changed it, and when.
11. Marking a repair ends exactly the workarounds that a supervisor saw and ticked, or none of them.
12. Only a supervisor changes a plan, and never without a lasting record.
13. A plan never ends a workaround, moves a clock or changes a burden.
14. No workaround ends before it was recorded, or ahead of time.
15. Every screen agrees on when a workaround ended.
16. Nothing ends unless a supervisor pressed the button that ends it.
17. A check or an ending is saved with the time that was given, however often it has to be sent, or
    it isn't saved at all.

## Other rules that a user would notice
- Times are kept to the minute, and shown in the station's time zone, which is UTC until it's set.
- A check can be logged up to 12 hours after it was done. The clock runs from when it was done.
- The first check is due as soon as the workaround is recorded. A check is overdue from the minute
  after it falls due. An early one restarts the clock, unless it's a repeat.
- An entry is a repeat if it was done less than half an interval before or after a check that counts,
  or less than a whole interval if that check was logged after the operator opened the item. That
  goes by the interval when the entry was done or when it's logged, whichever is shorter.
- Any other entry counts. One that's logged out of order doesn't move the clock.
- A check is late or on time by the one that was done just before it, so logging or striking out a
  forgotten check can change the next one's lateness.
- A check's or an ending's minutes count back from the first press. While it's held up, the field
  counts up with the station's clock, and each try gives the same minute. Once that's more than 12
  hours ago, nothing is saved, and the dialog says so and keeps the note.
- After an ending is refused, its minutes stay as they are, and count back from the next press.
  Having to sign in again isn't a refusal. A check that's refused keeps its first press.
- A newly typed number stays as typed, and counts back from the next press, during an outage too.
  While a dialog is dimmed and still trying, it takes no typing, and says so.
- A check has to take less time than its interval.
- A new interval runs from the last check. A check is late or on time by the interval that it had
  until the minute that it was done, so a shorter one can make the next check late at once. New
  minutes apply only to checks that are logged later.
- The same check on the same tag can't be in force twice. That goes by their words, apart from case
  and how much space is around them. A duplicate that's in force already can still be logged, edited
  and ended. A defect that comes back is recorded afresh.
- An edit to the tag, defect, task, location or work order gets a line in the history and in that
  shift's handover, with the old and new words of each field that changed. The clock carries on. A
  save that changes nothing leaves no line.
- A workaround ends as repaired or withdrawn. Only a repair counts as time given back. If the same
  check on the same tag comes back, it gives nothing back while that's in force, and counts once when
  it's repaired again. If that record is withdrawn instead, the earlier repair counts again, since the
  record may have been a mistake. Those that were repaired under one work order count as one repair.
- An ending can be given as 0 to 720 whole minutes ago, and counts from then. Its status, its line in
  the history and its shift's log have that time. Neither that shift's handover nor a later one
  carries it over, and one on the dot of a handover is the new shift's.
- An ending can't be put back to before the workaround was last checked or edited, though the same
  minute will do. A check goes by when it was done, and a repeat is a check too. A note, a check that's
  struck out or a change of plan doesn't stop it. A refusal names the workaround and says why, and the
  dialog keeps what was typed.
- An abnormal finding needs a note. It stays at the top of the shift list for the shift in which
  it's logged and the next, whenever it was found. The newest report is first.
- A note or a repeat doesn't move the clock or add to the burden. A repeat never takes the place of a
  check that's struck out.
- Strike out and Undo are offered only while that person may use them.
- An entry that arrives after its workaround has ended is refused, even if it was done before.
- An open handover stays on its shift until the reader picks another, and keeps up with that shift's
  entries. Handover in the top bar always opens the shift that's on now.
- A past handover changes if one of its checks is logged late or struck out, or an ending is put back
  to before it. It shows a workaround's present tag and task, with the timing that it had then.
- A check belongs to the shift in which it's done. One on the dot of a handover is the new shift's.
- The burden expects each check to be done when it's due, and an overdue one to be done now, once.
- Workarounds in force with the same work order are one repair. Work orders are compared as tags are.
  A workaround whose work order is blank is a repair of its own, and has no plan or repair's screen.
- Editing a work order moves that workaround, with the time spent on it. The record and edit forms
  name the workarounds that it would join.
- A repair frees the sum of what its workarounds would. That's an average, so it can differ from the
  burden on any one shift. Sums are exact, and are rounded only to be shown. Of two repairs that
  would free the same time, the one with the earliest recorded workaround is ranked first.
- A repair's time spent adds up its workarounds in force. Its days waiting and the spelling of its
  work order come from the oldest of them. A tick in the ranking stays with the work order.
- A plan has an estimate of 1 to 9,999 whole hours and a date, which may be past. Each is optional.
  A save is refused if someone else has changed the plan unseen, even if they changed it back. One
  that changes nothing leaves no line.
- A plan stays with its work order, whichever workarounds come and go, and when the repair is
  finished. A work order with none in force still has its screen, where the plan and its changes can
  be read, and the plan changed.
- "Pays back in" is the estimate divided by the time freed in a day, rounded up to whole days. The
  ranking can be sorted by it, but rank goes by time freed.
- On a tablet 820 px wide, the ranking shows all of its columns without scrolling sideways.
- The shift list has the planned date beside each of that repair's checks. Once that day is over in
  the station's zone, it's marked "Past its date" wherever the present plan is shown.
- Mark repaired ends the ticked workarounds, of which there has to be one, each with the same note
  and time. If that time is refused for one, none ends. The others play no part in that, keep their
  clocks, and remain as that repair.
- Mark repaired ends nothing if a workaround has joined, left, ended or been edited since its dialog
  opened, even if that was undone. The dialog then has the repair as it stands, and keeps the note and
  what was unticked. A check, a note or a new plan doesn't stop it.
- Shifts follow the wall clock, and intervals don't. So when the clocks change, one shift is longer
  or shorter, and a daily check moves by as much on the clock.
- A line of the log is under the time that it happened, and says if it was logged or struck out later.
- A table's search finds any word that a row shows, on any page, such as a line's Abnormal mark. A
  check that's struck out has no such mark.
- A dialog with a form closes on Cancel or Escape, and not on a click beside it.
- In End workaround and Mark repaired, Enter in a field does nothing. In the other dialogs it saves.
- The shift list warns if it hasn't been updated for two minutes.
