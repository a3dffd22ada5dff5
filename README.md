# The Cost of Workarounds

A control room's list of the manual checks that unrepaired equipment demands, and of the repairs that would give operators the most time back. It's a web page and its server, written in Stet.

- **Shift list:** what's overdue and what's due next, the burden on this shift and the next, and anything found abnormal. Operators log their checks here.
- **Handover:** what any shift spent, what happened in it, and what it left for the next crew. A new shift pattern or time zone regroups past handovers too.
- **Repairs:** ranked by the minutes they'd free. Tick several to add them up. Workarounds with the same work order are one repair, which has a screen where a supervisor plans it and marks it repaired.
- **Workarounds:** each defect and its history. Supervisors record, edit and end them, and can say that one ended up to 12 hours ago.

A workaround can't wait on two repairs, since it has just one work order. If it needs both, give it the one that will be done last.

A check or an ending that has to be sent again keeps the minute of its first press, whether or not the device slept, and whatever its clock is set to. That has these limits:
- The minute has to be within the last 12 hours when the entry arrives, or nothing is saved.
- The dialog has to stay open. Cancel, a reload or a newly typed number starts afresh.
- The page asks the server for the time every 10 seconds, and the device measures how long it's been since. So the time can be wrong if either clock is changed between the last answer and the first press, as it could be during an outage. It's never saved as later than it arrives. If the page has had no answer since it loaded, the device's clock has to be left alone until the entry is saved.
- The reckoning can be off by as long as that answer took to come, which only matters for a press at the very turn of a minute.

NOTES.md has who may do what, the rules, and the questions that the brief leaves open.

## Starting it
It needs Node 22.15 or later.

    ADMIN_EMAIL=you@example.com ADMIN_PASSWORD=… stet run --watch    # http://127.0.0.1:8081
    stet prove
    stet test --scripts

Those two settings add the first supervisor. Without them the server starts, but nobody can sign in. From the menu under your name, set the station's time zone and invite the crew. `stet run` prints their invitations in place of mailing them. Any supervisor can demote or disable any other.

## What's proved
The proofs take Stet's word for its store and for who is signed in, and the server's word for the time. They say nothing about a call that panics.

A check *counts* unless it's struck out or is a *repeat*, which is a second entry for the same check. An ending is *put back* if it's given as a minute or more ago.

**Nothing that's saved can break these,** even by code that's added later (src/rules.stet). Each is also checked as a change is saved. They don't cover what an earlier release saved.
- Only a supervisor can record, edit or end a workaround, change a plan, set the shifts or rename anyone.
- A workaround that has ended never changes, and none is removed.
- No workaround ends before it was recorded, or ahead of time. An ending can't be put back to before an edit, a check that counts or a repeat.
- Each change to a workaround's timing or words, or to a plan, leaves a record of the old and the new. Those records are never changed or dropped. A save that changes nothing leaves none.
- Every recording, edit, ending, change of plan, check, note and strike is signed by whoever made it, in the minute that it's saved.
- Only an operator or a supervisor can log anything, on a workaround that's in force, for a time in the last 12 hours.
- A check only counts if it was done at least half an interval from every other that counts. If the interval changed between doing it and logging it, the shorter one is used.
- Nothing that's logged is edited or lost. Only the check that was logged last can be struck out, and what it reported stays on record. That takes a supervisor, or its author within 12 hours of logging it if nothing was abnormal.
- A workaround's checks are stored in the order that they were logged. That alone is checked of older data too, as the server starts.

**These are proved of each change, once it reaches the server's rules** (src/changes.stet). They assume that each field is within its limits, such as 720 minutes. That what was typed gets there unchanged is only tested.
- An entry is a repeat just when it was done less than half an interval from a check that counts. That widens to a whole interval if the other check was logged after the operator opened the item. So two operators who answer the same item count once, unless their checks were a whole interval apart.
- A check that's due, and is logged in the minute that it's done, always counts, however old the operator's list is. One that's logged later can turn out to be a repeat.
- A check that counts, a repeat and a note are each saved with the time and the finding that were given.
- On a workaround in force, an operator's check is refused only if it's from before the workaround was recorded, or answers an item that the list has never shown. A note is accepted unless it's blank, and so is a strike by someone who may make it.
- An ending is saved with the time that was given. That time is refused only if it's before the recording, or is put back to before an edit, a check that counts or a repeat.
- An edit of a workaround, a plan or the shifts saves what was typed. Neither an edit nor an ending goes through if those details are no longer what the supervisor saw. That doesn't mean that they saw the latest checks or findings.
- A supervisor's new workaround is refused just when the same check is in force already, and no edit makes a new duplicate.
- Marking a repair ends exactly the ticked workarounds, as repaired and with the note and the time, or else changes nothing. It goes through just when a supervisor ticks at least one of its workarounds and no others, the time will do for each, and the repair hasn't changed since they saw it. A workaround that has joined, left or been edited is a change. Noticing one that joined and left again is only tested.
- Saving a plan changes nothing but that work order's plan. Setting the shifts changes no check or workaround.
- Neither an edit nor an ending changes whether a workaround was in force at an earlier time, or with what timing. Once it has ended, it's in force at no later time. That handovers go by this is only tested.

**These are proved of an entry that's held up** (src/presses.stet). They take the page's word for when the button was first pressed.
- A check, a repeat or an ending that's saved has the minute of that press, less the minutes that were typed, however late it arrives. A press that's said to be after the arrival counts as the arrival.
- The test for being too old refuses it just when that minute is more than 12 hours ago. Otherwise the rules above take that minute as the time that was given.

**These are proved of the figures that the screens are sent.** Putting them in words, including every time of day, is only tested. So is that the shift list and a handover always open.
- The shift list has each workaround in force once, with its own tag, task and place, the soonest first.
- A countdown runs to one interval after the latest check that counts, or to the recording if there's none. A check is overdue just when that time has passed. Shifts play no part in that.
- The burden on this shift, on the next and on a handover has each check that counts and was done in that shift, and each that's still expected in it, once. That the store gives no check twice is checked on every call. Which hours a shift covers, and that it ends as the next begins, is only tested.
- A check is late just when it was done more than an interval after the one before it, by the interval that it had then. A first check is late from the minute after the workaround was recorded. Finding the one before, and a handover's count of late checks, are only tested.
- The server offers someone a strike just when it would accept it from them.
- The ranking has each workaround in force in exactly one repair, with its own tag, defect and timing. Two are in the same repair just when they have the same work order, and it isn't blank.
- A repair's weekly saving is the sum of its workarounds', and no repair is below one that would free less. That the sums are exact is checked on every call.

## What's only tested
A plain model follows random days at a station with several workarounds (src/random_days.tests), and the screens' answers have to match it after every step. Page tests compare what's drawn with answers worked out by hand.
- When each shift begins and ends, including when the clocks change.
- Which tags, tasks and work orders count as the same, or as blank.
- A handover's carried-over checks, log, counts and chart. The burden's percentage, the abnormal findings on the list, and each workaround's history.
- That a workaround's status, its history and the shift's log give the same time for its ending, and what a refusal says.
- The order of repairs that tie, the time spent so far, days waiting, and the time already given back.
- Which plan the ranking and the shift list show, how soon it pays back, and when it's past its date.
- A repair's own screen, including that Mark repaired lists what the server takes to have been seen. The whole repair's saving on a workaround's screen, and what the forms say it would join.
- That a supervisor's valid edit or plan is accepted. Which earlier timing applied at a given time, since the claims share that helper with the code.
- The dialog's warnings, and which check a repeat is said to repeat.
- Everything that the page does: taking Undo away, drawings, the saving for each shift, remembering which item a dialog was opened on, timing the first press and sending it with each try, what the minutes do after a refusal, that only the ending button ends anything, the tables' searches, keeping a handover on its shift, and fitting the ranking on a tablet.
- A device's sleep, which is simulated by moving the date while the page's timers stand still. The tests' device starts with the same clock as the server.
- That a visitor, or someone who has left, sees nothing about the station, and that only supervisors see email addresses, invite people or give roles.
- That an invitation's sender is recorded, and that disabling or demoting them withdraws it. That none outlives its recorded sender is also checked on every change that a supervisor makes.
- Several operators or supervisors at once, lost replies, crashes and restarts. The races are tried in only a few orders.

The app can't tell whether a check was really done, or took the minutes that the supervisor allowed for it.

## Reading the code
Start with src/rows.stet, which has what's saved, then src/rules.stet, src/changes.stet and src/access.stet. The sums are in schedule, burden, ranking and shifts.stet and in share/saving.stet, and src/terms.stet has the terms that the claims use. The other files in src/ answer the screens, which are in site/src/. src/busy_station.tests fills a station to take screenshots of. After changing a saved type, run `stet accept`.

The whole crew shares every row, so none is wrapped in `Private`. The station's tables are private to their module instead, and reading one takes a signed-in user.

The page uses Stet's look, data tables, dialogs, toasts, menus, tooltips and combobox. It leaves two parts that might have fit. The shift list isn't a data table, since it must always be in order of due time with nothing paged, filtered or folded away. Its countdowns don't use `relative_time`, which goes by the device's clock and not the server's.

## Putting it online
Stet's pages are experimental.

For a hosting service, run `stet release --verify --target x86_64-linux-gnu` and then `stet deploy docker`, which adds a Dockerfile and out/backup. Keep the server's clock right: a check that's logged while it's fast puts off the next, until that check is struck out, along with any logged after it. A workaround that's recorded while it's fast can't be ended until that time has come. Take a backup before an upgrade, since an earlier release may not open the data afterward. Ship everything in out/, and give it these settings. `stet doc DEPLOY BACKUPS` has the rest.
- HOST=0.0.0.0 serves other machines, and PORT is 8080 by default. HOSTS lists the names that people call it by, separated by commas, such as notes.example.com or a router's nas.lan or nas.fritz.box. The server refuses any other, apart from an address or a local name such as localhost.
- STET_BEHIND_PROXY=https says that a proxy in front of it handles TLS. With no proxy, as on a local network, set it to `none`. Passwords and cookies then travel unencrypted.
- DATA is the folder that it saves in, which has to be on a disk that lasts. After the first start, set DATA_THERE=1, so that it won't start empty if that disk is missing. Back it up with `out/backup --from FOLDER --to NEW_FOLDER`, and never with cp.
- ADMIN_EMAIL and ADMIN_PASSWORD add a supervisor. Use an address that's yours, since its mail can reset the password. If no supervisor can sign in, a new address adds another.
- SMTP is the mail relay's HOST:PORT, and SMTP_LOGIN is user:password@HOST if it needs a login. MAIL_FROM is the sender's address, and SITE_URL is where a mail's links lead. Nobody can be invited without these. With SMTP=log, each mail is printed instead.
