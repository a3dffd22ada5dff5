# The Cost of Workarounds

A control room's list of the manual checks that unrepaired equipment demands, and of the repairs that would give operators the most time back. It's a web page and its server, written in Stet.

- **Shift list:** what's overdue and what's due next, the burden on this shift and the next, and anything found abnormal. Operators log their checks here.
- **Handover:** what any shift spent, what happened in it, and what it left for the next crew.
- **Repairs:** ranked by the minutes they'd free. Tick several to add them up.
- **Workarounds:** each defect and its history. Supervisors record, edit and end them.

NOTES.md has who may do what, the rules, and the questions that the brief leaves open.

## Starting it
It needs Node 22.15 or later.

    ADMIN_EMAIL=you@example.com ADMIN_PASSWORD=… stet run --watch    # http://127.0.0.1:8081
    stet prove
    stet test --scripts

Those two settings add the first supervisor. Without them the server starts, but nobody can sign in. From the menu under your name, set the station's time zone and invite the crew. `stet run` prints their invitations in place of mailing them. Any supervisor can demote or disable any other.

## What's proved
No mutation can break these, including one that's added later (src/rules.stet):
- Only a supervisor can record, edit or end a workaround, or set the shifts. One that has ended never changes, and none is removed.
- Only an operator or a supervisor can log anything, and only in their own name, for a time that has come, on a workaround that's in force.
- A check that counts is saved as due one interval after the last was done. It's done at least 30 minutes after that one, or half an interval if that's shorter.
- Nothing that's logged is edited. Only the latest check can be struck out, by its author or a supervisor, and what they reported stays on record.

These are proved of the functions that decide them:
- The next check is due one interval after the latest was done, and is overdue just when that time has passed. Shifts play no part in that, and setting them changes no check or workaround.
- A check that has been logged isn't counted again, and the second operator's finding is saved. An operator who has just done a check that's due is never refused.
- A workaround's expected checks are one interval apart, with none left out. Adding up checks for two shifts loses no minute at the handover, and counts none twice.
- The ranking has every repair that it's given, and none is below one that would free less time.

## What's only tested
- Finding the rows that those totals and the ranking are given, and every figure, list and drawing on the page. Page tests compare them with answers worked out by hand.
- When each shift begins and ends, including when the clocks change, and how a past handover is pieced together.
- That a visitor, or someone who has left, sees nothing about the station, and that only supervisors see email addresses or manage people.
- Several operators at once, screens that are out of date, lost replies, crashes and restarts.

The app can't tell whether a check was really done, or took the minutes that the supervisor allowed for it.

## Reading the code
Start with src/rows.stet, which has what's saved, then src/rules.stet, src/changes.stet and src/access.stet. The sums are in schedule, burden, ranking and shifts.stet. The other files in src/ answer the screens, which are in site/src/. src/busy_station.tests fills a station to take screenshots of. After changing a saved type, run `stet accept`.

The whole crew shares every row, so none is wrapped in `Private`. The station's tables are private to their module instead, and reading one takes a signed-in user.

The page uses Stet's look, data tables, dialogs, toasts, menus, tooltips and combobox. It leaves two parts that might have fit. The shift list isn't a data table, since it must always be in order of due time with nothing paged, filtered or folded away. Its countdowns don't use `relative_time`, which goes by the device's clock and not the server's.

## Putting it online
Stet's pages are experimental.

For a hosting service, run `stet release --verify --target x86_64-linux-gnu` and then `stet deploy docker`, which adds a Dockerfile and out/backup. Ship everything in out/, and give it these settings. `stet doc DEPLOY BACKUPS` has the rest.
- HOST=0.0.0.0 serves other machines, and PORT is 8080 by default. HOSTS lists the names that people call it by, separated by commas, such as notes.example.com or a router's nas.lan or nas.fritz.box. The server refuses any other, apart from an address or a local name such as localhost.
- STET_BEHIND_PROXY=https says that a proxy in front of it handles TLS. With no proxy, as on a local network, set it to `none`. Passwords and cookies then travel unencrypted.
- DATA is the folder that it saves in, which has to be on a disk that lasts. After the first start, set DATA_THERE=1, so that it won't start empty if that disk is missing. Back it up with `out/backup --from FOLDER --to NEW_FOLDER`, and never with cp.
- ADMIN_EMAIL and ADMIN_PASSWORD add a supervisor. Use an address that's yours, since its mail can reset the password. If no supervisor can sign in, a new address adds another.
- SMTP is the mail relay's HOST:PORT, and SMTP_LOGIN is user:password@HOST if it needs a login. MAIL_FROM is the sender's address, and SITE_URL is where a mail's links lead. Nobody can be invited without these. With SMTP=log, each mail is printed instead.
