# Notes

## Rules that must always hold
1. Each check falls due one interval after it was last done, in whatever order the entries arrive.
2. A shift change never resets that clock, and nor does a change to the shift pattern.
3. Only a supervisor can record, edit or end a workaround.
4. Two operators who log the same due check count once, and a check that's done and logged when it's
   due always counts.
5. What the second of them found is kept, beside the check that counts.
6. Nobody logs a check in someone else's name, ahead of time, or on a workaround that has ended.
7. The record is never rewritten. A logged check can't be edited, one that's struck out stays in the
   history, earlier timings are kept, and a workaround that has ended stays as it was. Each entry
   says who really made it, and when.
8. A shift's burden counts each check once: those that were done in it, and those still to come.
9. Every workaround in force is in exactly one repair, and no repair is ranked below one that would
   free less time.
10. Nothing about a workaround changes without a lasting record of who changed it, and when.
11. Marking a repair ends exactly the workarounds that a supervisor saw and ticked, or none of them.
12. Only a supervisor changes a plan, and never without a lasting record.
13. A plan never ends a workaround, moves a clock or changes a burden.
14. No workaround ends before it was recorded, or ahead of time.
15. Every screen agrees on when a workaround ended.
16. Nothing ends unless a supervisor pressed the button that ends it.
17. A check or an ending is saved with the time that was given, however often it has to be sent, or
    it isn't saved at all.

## Other rules that a user would notice
README.md gives the rest, such as who may do what, the limits, and when an entry is a repeat.

### Checks
- The first check is due as soon as the workaround is recorded, and a check is overdue from the
  minute after it falls due. An early check restarts the clock, and one that's logged out of order
  doesn't move it. A note or a repeat neither moves the clock nor adds to the burden.
- A check has to take less time than its interval. A new interval runs from the last check, and new
  minutes apply only to checks that are logged later.
- A check's lateness goes by the one that was done just before it, and by the interval until the
  minute that it was done. So a shorter interval can make the next check late at once, and logging or
  striking out a forgotten check can change the next one's lateness.
- An abnormal finding needs a note. It stays at the top of the shift list for the shift in which
  it's logged and the next, whenever it was found. The newest report is first.

### Workarounds
- Tags, tasks and work orders are compared by their words, apart from case and how much space is
  around them. Two workarounds with the same tag and task are the same check. A duplicate that's in
  force already can still be logged, edited and ended. A defect that comes back is recorded afresh.
- An edit to the tag, defect, task, location or work order gets a line in the history and in that
  shift's handover, with the old and new words of each field that changed. It doesn't move the clock.
- An ending counts from the time that's given, in whole minutes ago. That may be the very minute of
  the last edit, or in which the last check was done. A note, a check that's struck out or a change of
  plan doesn't stop it. A refusal names the workaround and says why, and the dialog keeps what was
  typed.

### Entries that are held up or refused
- While a check or an ending is held up, its minutes count up with the station's clock. Once it's too
  old to be saved, the dialog says so and keeps the note.
- After an ending is refused, its minutes stay as they are, and count back from the next press.
  Having to sign in again isn't a refusal. A check that's refused keeps its first press.
- A newly typed number stays as typed, and counts back from the next press, during an outage too.
  While a dialog is dimmed and still trying, it takes no typing, and says so.

### Shifts
- Times are kept to the minute, and shown in the station's time zone, which is UTC until it's set.
  Shifts follow the wall clock, and intervals don't. So when the clocks change, one shift is longer
  or shorter, and a daily check moves by as much on the clock.
- A check or an ending belongs to the shift in which it happened, and one on the dot of a handover is
  the new shift's. Its line in the log is under that time, and says if it was logged or struck out
  later. Neither that shift's handover nor a later one carries over a workaround that has ended.
- The burden expects each check to be done when it's due, and an overdue one to be done now, once.
- A past handover changes if one of its checks is logged late or struck out, or an ending is put back
  to before it. It shows a workaround's present tag and task, with the timing that it had then.
- An open handover stays on its shift until the reader picks another, and keeps up with that shift's
  entries. Handover in the top bar always opens the shift that's on now.

### Repairs
- A workaround whose work order is blank is a repair of its own, and has no plan or repair's screen.
  Editing a work order moves that workaround, with the time spent on it. The record and edit forms
  name the workarounds that it would join.
- What a repair frees is an average, so it can differ from the burden on any one shift. Sums are
  rounded only to be shown. Of two repairs that would free the same time, the one with the earliest
  recorded workaround is ranked first.
- A repair's time spent adds up its workarounds in force. Its days waiting and the spelling of its
  work order come from the oldest of them. A tick in the ranking stays with the work order.
- In Mark repaired, the unticked workarounds keep their clocks, and remain as that repair. It ends
  nothing if a workaround has joined, left, ended or been edited since the dialog opened, even if that
  was undone. The dialog then has the repair as it stands, and keeps the note and what was unticked. A
  check, a note or a new plan doesn't stop it.
- A workaround ends as repaired or withdrawn, and only a repair counts as time given back. Those that
  were repaired under one work order count as one repair. If the same check on the same tag comes
  back, it gives nothing back while that's in force, and counts once when it's repaired again. If that
  record is withdrawn instead, the earlier repair counts again, since it may have been a mistake.

### Plans
- A plan has an estimate of 1 to 9,999 whole hours and a date, which may be past. Each is optional.
  It stays with its work order, whichever workarounds come and go, and can be read and changed on that
  screen with none in force. A save is refused if someone else has changed the plan unseen, even if
  they changed it back.
- "Pays back in" is the estimate divided by the time freed in a day, rounded up to whole days. The
  ranking can be sorted by it, but rank goes by time freed. The shift list has the planned date beside
  each of that repair's checks. Once that day is over in the station's zone, it's marked "Past its
  date" wherever the present plan is shown.

### The page
- Strike out and Undo are offered only while that person may use them.
- A table's search finds any word that a row shows, on any page, such as a line's Abnormal mark. A
  check that's struck out has no such mark.
- A dialog with a form closes on Cancel or Escape, and not on a click beside it. In End workaround
  and Mark repaired, Enter in a field does nothing. In the other dialogs it saves.
- The shift list warns if it hasn't been updated for two minutes.
- On a tablet 820 px wide, the ranking shows all of its columns without scrolling sideways.
