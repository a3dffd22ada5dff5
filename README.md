# The Cost of Workarounds

When an instrument fails at a power station, operators may have to check something by hand until it's repaired. That temporary check is a *workaround*. This program tells a control room which checks are due, how much of a shift they take, and which repairs would give operators the most time back. It's a web page with a server of its own, written in Stet.

It has four main screens.
- **Shift list** shows what's overdue, what's due next and anything that was found abnormal. It also shows the *burden*, which is the time that the checks take, on this shift and the next. Operators log their checks here.
- **Handover** shows what any shift spent, what happened in it, and what it left for the next crew.
- **Repairs** ranks the repairs by the minutes that they'd free, and adds up any that you tick. Workarounds with the same work order are one repair, which has a screen where a supervisor plans it and marks it repaired.
- **Workarounds** lists each defect and its history. Supervisors record, edit and end workarounds here.

## Trying it
You need Stet, and Node 22.15 or later. Start the server from this folder:

    ADMIN_EMAIL=you@example.com ADMIN_PASSWORD=change-this-password stet run

Those two settings add the first supervisor, and without them nobody can sign in. The server keeps its data in data/, and runs until you press Ctrl+C. Once it prints `ready 8080`, take these steps.

1. **Sign in.** Open http://127.0.0.1:8080, and sign in as `you@example.com` with `change-this-password`.
2. **Record a workaround.** Press "Record a workaround", fill in these fields, and press "Record it".

   | Field | What to type |
   |-|-|
   | Equipment tag | `LT-1` |
   | Work order (optional) | `WO-7` |
   | What has failed | `The level transmitter reads erratically` |
   | What to check | `Read the sight glass` |
   | Due every | `1`, and leave the unit as hours |
   | Minutes it takes | `10` |

3. **Log its check.** Open "Shift list", where the first check is due already. Press "Log check", type `62%` as the reading, and press "Log it". The page says that LT-1 is logged, and that the next check is due an hour from now.
4. **Read the ranking.** Open "Repairs". WO-7 is ranked first. Repairing it would free 2 h each shift, or 28 h each week, and 10 min have been spent on it so far.

For a real station, open the menu under your name, set the time zone and the shifts, and invite the crew. `stet run` prints their invitations in place of mailing them.

## Who may do what
| | Viewer | Operator | Supervisor |
|-|-|-|-|
| See the shift list, the handovers, the ranking, each repair and every history | yes | yes | yes |
| Log a check, or add a note | | yes | yes |
| Strike out the check that was logged last, of those that count | | their own, up to 12 hours after logging it, unless it was abnormal | anyone's, at any time |
| Record, edit and end a workaround | | | yes |
| Change a repair's plan, or mark it repaired | | | yes |
| Set the station's shifts | | | yes |
| Invite and rename people, give roles and see email addresses | | | yes |

A viewer is someone such as a maintenance planner. Nobody joins without an invitation, and someone who isn't signed in sees nothing about the station. Any supervisor can demote or disable any other.

An invitation belongs to whoever sent it last. Disabling or demoting a supervisor withdraws those of theirs that haven't been accepted, for good. One from before senders were recorded belongs to nobody until it's sent again.

## Limits
A *repeat* is a second entry for the same check. A check *counts* unless it's a repeat or has been struck out. An ending is *put back* if it's given as a minute or more ago, which can be up to 12 hours.

### Checks and endings
- The program can't tell whether a check was really done, or took the minutes that the supervisor allowed for it.
- Of two checks close together, the one that's logged first counts. If that's struck out, the other has to be logged again.
- An ending is final, even if it's mistyped. It can't be put back to before an edit, a check that counts or a repeat.
- Once a workaround has ended, none of its checks can be struck out, and every entry for it is refused. That includes an abnormal finding, even if it was found before the ending.
- A workaround can't wait on two repairs, since it has just one work order. If it needs both, give it the one that will be done last.

### Entries that are sent again
A check or an ending that has to be sent again keeps the minute of its first press, whether or not the device slept, and whatever its clock is set to. That has these limits.
- The minute has to be within the last 12 hours when the entry arrives, or nothing is saved.
- The dialog has to stay open. Cancel, a reload or a newly typed number starts afresh.
- The page asks the server for the time every 10 seconds, and the device measures how long it's been since. So the time can be wrong if either clock is changed between the last answer and the first press, as it could be during an outage. It's never saved as later than it arrives.
- If the page has had no answer since it loaded, the device's clock has to be left alone until the entry is saved.
- The reckoning can be off by as long as that answer took to come, which only matters for a press at the very turn of a minute.

### Clocks and shifts
- In the hour that's repeated when the clocks go back, two times can read the same.
- A new shift pattern or time zone regroups past handovers too.
- The server's clock has to be right. A check that's logged while it's fast puts off the next, until that check is struck out, along with any logged after it. A workaround that's recorded while it's fast can't be ended until that time has come.

### The page
- The log prints only the page that's shown.
- A sign-in lasts 30 days, even on a wall screen, which then shows the sign-in form.
- Going back two pages in one step can carry an open "Mark repaired" to another work order.
- Stet's pages are experimental, and this one has been tried in no browser but Chromium.

## What's proved, and what's only tested
A proof covers every input, while a test tries only some. These two commands run them all:

    stet prove
    stet test --scripts

In short, the proofs cover what the server saves about workarounds, checks and plans, and the main figures that it sends: due times, burdens and the order of repairs. Everything that the page does is only tested, and so are the shifts' hours and putting any figure or time in words.

The proofs take Stet's word for its store and for who is signed in, and the server's word for the time. They say nothing about a call that panics.
- **A rule that's marked †** can't be broken by anything that's saved, even by code that's added later. It's also checked as each change is saved, but it doesn't cover what an earlier release saved.
- **Any other rule** is proved of today's changes, or of the figures that the screens are sent. It assumes that each field is within its limits, such as 720 minutes. That what was typed gets there unchanged is only tested.

### Who changed what
This is proved:
- † Only a supervisor can record, edit or end a workaround, change a plan, set the shifts or rename anyone.
- † Only an operator or a supervisor can log anything, on a workaround that's in force, for a time in the last 12 hours.
- † Every recording, edit, ending, change of plan, check, note and strike is signed by whoever made it, in the minute that it's saved.
- † Each change to a workaround's timing or words, or to a plan, leaves a record of the old and the new. Those records are never changed or dropped. A save that changes nothing leaves none.

It's only tested that a visitor, or someone who has left, sees nothing about the station, and that only supervisors see email addresses, invite people or give roles. So is that an invitation's sender is recorded, and that disabling or demoting them withdraws it. That no invitation outlives its recorded sender is also checked on every change that a supervisor makes.

### Logging a check
This is proved:
- † A check only counts if it was done at least half an interval from every other that counts. If the interval changed between doing it and logging it, the shorter one is used, here and in the next rule.
- An entry is a repeat just when it was done less than half an interval from a check that counts. That widens to a whole interval if the other check was logged after the operator opened the item. So two operators who answer the same item count once, unless their checks were a whole interval apart.
- A check that's due, and is logged in the minute that it's done, always counts, however old the operator's list is. One that's logged later can turn out to be a repeat.
- A check that counts, a repeat and a note are each saved with the time and the finding that were given.
- On a workaround in force, an operator's check is refused only if it's from before the workaround was recorded, or answers an item that the list has never shown. A note is accepted unless it's blank.

The dialog's warnings are only tested, and so is which check a repeat is said to repeat. So is which earlier timing applied at a given time, since the claims share that helper with the code.

### Striking out a check
This is proved:
- † Nothing that's logged is edited or lost. Only the check that was logged last can be struck out, and what it reported stays on record. That takes a supervisor, or its author within 12 hours of logging it if nothing was abnormal.
- † A workaround's checks are stored in the order that they were logged. That alone is checked of older data too, as the server starts.
- A strike by someone who may make it is accepted, and the server offers someone a strike just when it would accept it from them.

### Recording, editing and planning
This is proved:
- A supervisor's new workaround is refused just when the same check is in force already, and no edit makes a new duplicate.
- An edit of a workaround, a plan or the shifts saves what was typed. Neither an edit nor an ending goes through if those details are no longer what the supervisor saw. That doesn't mean that they saw the latest checks or findings.
- Saving a plan changes nothing but that work order's plan. Setting the shifts changes no check or workaround.

It's only tested that a supervisor's valid edit or plan is accepted, and which tags, tasks and work orders count as the same, or as blank. So is what the forms say that a workaround would join.

### Ending a workaround
This is proved:
- † A workaround that has ended never changes, and none is removed.
- † No workaround ends before it was recorded, or ahead of time. An ending can't be put back to before an edit, a check that counts or a repeat.
- An ending is saved with the time that was given, and that time is refused only by the rule above.
- Marking a repair ends exactly the ticked workarounds, as repaired and with the note and the time, or else changes nothing.
- Marking goes through just when a supervisor ticks at least one of the repair's workarounds and no others, the time will do for each, and the repair hasn't changed since they saw it. A workaround that has joined, left or been edited is a change.
- Neither an edit nor an ending changes whether a workaround was in force at an earlier time, or with what timing. Once it has ended, it's in force at no later time.

It's only tested that handovers go by that last rule, and that a workaround's status, its history and the shift's log give the same time for its ending. So are what a refusal says, noticing a workaround that joined and left again, and that Mark repaired lists what the server takes to have been seen.

### An entry that's held up
This is proved, taking the page's word for when the button was first pressed:
- A check, a repeat or an ending that's saved has the minute of that press, less the minutes that were typed, however late it arrives. A press that's said to be after the arrival counts as the arrival.
- It's refused as too old just when that minute is more than 12 hours ago. Otherwise the rules above take that minute as the time that was given.

Timing the first press and sending it with each try are only tested, and so is what the minutes do after a refusal. A device's sleep is only simulated, by moving the date while the page's timers stand still. The tests' device starts with the same clock as the server.

### The shift list and the handover
This is proved:
- The shift list has each workaround in force once, with its own tag, task and place, the soonest first.
- A countdown runs to one interval after the latest check that counts, or to the recording if there's none. A check is overdue just when that time has passed. Shifts play no part in that.
- The burden on this shift, on the next and on a handover has each check that counts and was done in that shift, and each that's still expected in it, once. That the store gives no check twice is checked on every call.
- A check is late just when it was done more than an interval after the one before it, by the interval that it had then. A first check is late from the minute after the workaround was recorded.

It's only tested that these screens always open, which hours a shift covers, and that it ends as the next begins, including when the clocks change. So are finding the check before a late one, the burden's percentage, the abnormal findings on the list and each workaround's history. So are a handover's carried-over checks, log, counts and chart.

### The ranking
This is proved:
- The ranking has each workaround in force in exactly one repair, with its own tag, defect and timing. Two are in the same repair just when they have the same work order, and it isn't blank.
- A repair's weekly saving is the sum of its workarounds', and no repair is below one that would free less. That the sums are exact is checked on every call.

The order of repairs that tie is only tested, as are the saving for each shift, the time spent so far, days waiting and the time already given back. So are which plan the ranking and the shift list show, how soon it pays back, and when it's past its date. So are a repair's own screen, and the whole repair's saving on a workaround's screen.

### How it's tested
A plain model follows random days at a station with several workarounds (src/random_days.tests), and the screens' answers have to match it after every step. Page tests compare what's drawn with answers that were worked out by hand. They cover such things as taking Undo away, the tables' searches, keeping a handover on its shift, and that only the ending button ends anything.

Other tests try lost replies, crashes, restarts and several people acting at once. The races are tried in only a few orders.

## Reading the code
NOTES.md has the rules that must always hold, and the others that this page doesn't give.

Start with src/rows.stet and src/state.stet, which have what's saved. Then read src/rules.stet, which has the rules marked †, and src/changes/, src/lookups/ and src/access.stet. The sums are in schedule, burden, ranking and shifts.stet and in share/saving.stet, and src/terms.stet has the terms that the claims use. The other files in src/ answer the screens, which are in site/src/.

`stet run --watch` serves the page at http://127.0.0.1:8081, and follows your changes. src/busy_station.tests fills a station to take screenshots of. After changing a saved type, run `stet accept`.

The whole crew shares every row, so none is wrapped in `Private`. The station's tables are private to their module instead, and reading one takes a signed-in user.

The page uses Stet's look, data tables, dialogs, toasts, menus, tooltips and combobox. It leaves two parts that might have fit. The shift list isn't a data table, since it must always be in order of due time with nothing paged, filtered or folded away. Its countdowns don't use `relative_time`, which goes by the device's clock and not the server's.

## Putting it online
For a hosting service, run `stet release --verify --target x86_64-linux-gnu` and then `stet deploy docker`, which adds a Dockerfile and out/backup. Take a backup before an upgrade, since an earlier release may not open the data afterward. Ship everything in out/, and give it these settings. `stet doc DEPLOY BACKUPS` has the rest.
- HOST=0.0.0.0 serves other machines, and PORT is 8080 by default. HOSTS lists the names that people call it by, separated by commas, such as notes.example.com or a router's nas.lan or nas.fritz.box. The server refuses any other, apart from an address or a local name such as localhost.
- STET_BEHIND_PROXY=https says that a proxy in front of it handles TLS. With no proxy, as on a local network, set it to `none`. Passwords and cookies then travel unencrypted.
- DATA is the folder that it saves in, which has to be on a disk that lasts. After the first start, set DATA_THERE=1, so that it won't start empty if that disk is missing. Back it up with `out/backup --from FOLDER --to NEW_FOLDER`, and never with cp.
- ADMIN_EMAIL and ADMIN_PASSWORD add a supervisor. Use an address that's yours, since its mail can reset the password. If no supervisor can sign in, a new address adds another.
- SMTP is the mail relay's HOST:PORT, and SMTP_LOGIN is user:password@HOST if it needs a login. MAIL_FROM is the sender's address, and SITE_URL is where a mail's links lead. Nobody can be invited without these. With SMTP=log, each mail is printed instead.
