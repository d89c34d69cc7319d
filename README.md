# Changeover

A calendar for a telethon whose short-term helpers share logins. It plans the fewest password changes that shut each helper out on time, keeps clear of broadcast days, keeps off owners' days off where it can, and shows who could still get in and who will need each new password. It has no field for those passwords. The only ones that it takes are for its own accounts, and it saves just their hashes.

A coordinator enters leaving dates and broadcast days. Each login's owner records who was told its password, sets how soon it must change, and confirms each change. Owners are mailed on the days when they have one to make: at 07:00, or within an hour if it becomes due later. They get a correction if a day that a reminder allowed goes on air, or its last day moves earlier. Everyone keeps their weekly days off and absences under Days off, and a coordinator gets to anyone's from Team. A change that has to fall on its owner's day off needs cover, and the coordinators are mailed about it from two days before. NOTES.md has the rules.

## Who may do what
| Person | Sees | Does |
|-|-|-|
| Visitor | The sign-in form | Nothing. People join by invitation |
| Helper | Nothing. Helpers have no account, so they can't find out what's still open to them | Nothing |
| Login owner | Their own logins, the helpers, the broadcast days, the team's names and their own days off | Adds logins, which they then own, and looks after them. Adds a helper who is missing, with no leaving date. Keeps their own days off |
| Coordinator | Every login too, and the team's email addresses and days off | Also keeps the helpers, leaving dates, broadcast days, time zone and anyone's days off, hands any login over, and invites and disables login owners |
| Admin | The same | Also gives roles |

## Its limits

- **Owners aren't counted as knowing a password.** One who leaves or is disabled causes no change, and isn't shown as able to get in. Add them as a helper, and have the new owner record that they were told.
- **Coordinators are trusted.** One can take over any login, and then has all of an owner's powers. So they could confirm a change that wasn't made, and remove the login with the history that would show it.
- **A last day that's backdated between a change and its confirmation hides who has the new password.** The app can't know which one that helper has, so the dialog names them as shut out. An owner who gave them the new one has to record that under "Who have you told?".
- **Two owners can each add a login with the same name.** A name is compared only with the logins that the person may see, so that a refusal gives away nobody else's. The coordinators' Logins table marks both as "Repeated name".
- **The list of new owners gives away one day at a time.** It marks who is also off when a login first needs cover. An owner who keeps editing their own days off and logins can move that day, and so learn of others.

## Starting it

    ADMIN_EMAIL=you@example.com ADMIN_PASSWORD=choose-one stet run --watch

Open http://127.0.0.1:8081 and sign in. Set the time zone under On air, and invite the others under Team. `stet run` prints each invitation in the terminal, and a built server does that with SMTP=log. The server also starts with no settings, but then nobody can sign in. `stet run --watch` and the tests need Node 22.15 or later, and the tests of layout, such as the timeline's, need Chromium.

    stet prove --thorough && stet test --thorough --scripts    # what a change has to pass
    stet accept                                                # after changing a saved type

## What's proved

All of this goes by what has been recorded, and "coordinator" includes admins. Apart from one list, the proofs end at what the server sends. What the screens and the mails then say is only tested.

Of each login's plan (src/reports.stet, plans.stet and planner.stet):
- It lists just the helpers who are recorded as knowing the password, with their own names and dates. Each who has a leaving date gets a deadline, which is that date plus the login's days. Someone who is waiting for the password gets none until they're recorded as told.
- No change is planned on a listed broadcast day or in the past.
- Every deadline that can be met is met, even if a change slips to the last day that the plan allows it.
- A deadline is reported exactly when no allowed day meets it: as overdue if it has passed, and otherwise as blocked. A change is then planned for the first allowed day after that helper's last.
- A change needs cover exactly when it's planned for a day off of the login's present owner. That happens only if it shuts out someone for whom no working day would do. Any other change doesn't have a day off as its last day either. The day that's flagged is that of the first change that needs cover.
- No plan with fewer changes does all of that. Which of two equally short plans is chosen is only tested.
- The planner puts each change on the first working day that suits everyone whom it shuts out, and lets it slip to the last. For a change that needs cover, days off count too. That the page is sent those same two days is only tested.
- Each change lists just the broadcast days between its planned day and its last, with consecutive ones as one range.
- Each leaver is shut out by the first change after their last day, and by no other. Everyone who knows the password or is waiting for it, and hasn't left by then, needs the new one, and nobody else does.
- Those who are listed as waiting are just the ones who are saved as waiting and are still here today.
- It says that the owner is disabled, or hasn't accepted their invitation, just when the app has them listed so. That those lists match the accounts is checked at every save.

On the page, the people under "Who could still get in" are just those in the plans whose last day has passed, each once.

Of mail (src/reminders.stet and cover.stet):
- An owner's mail covers just their own logins, and of those, just the ones that are due or need a correction:
  - One is due if it has a change planned for today, unless it's recorded that they've been told so today, with no change confirmed since.
  - From 07:00, one needs a correction if a day that's recorded as allowed by their latest reminder is today or later and on air, or is after the next change's last day. A confirmation ends that.
- For each login, the mail is written from the next change's day and last day. It has only broadcast days as days to avoid. They include every one from today to that last day, and every one from today on that's recorded as allowed by the latest reminder.
- A mail about cover has just the logins that first need cover today or on the next two days. It leaves out those that this coordinator has been mailed about today.
- A reminder or a correction goes to that owner's address alone, and a mail about cover to a coordinator's alone. None goes to someone who is disabled or hasn't accepted their invitation.
- For each, it's only tested that the mail is sent at all, that it goes by the same plan as the screens, and that it's recorded as sent, along with the days that it allows.

Of telling and confirming (src/passwords.stet):
- Recording who was told is accepted exactly when the owner names one or more helpers, who are all listed. Each is then saved as told.
- A confirmation is accepted exactly when all of these hold:
  - It's the owner's, and everyone who is ticked is a listed helper.
  - Its day has come and has no broadcast. If it's before today, no later change has been confirmed.
  - Today's date, the confirmed changes, and who knows the password, with their names and dates, are as the owner saw them.
- The change is then saved, and each ticked helper is saved as told. Of the rest, it clears just those who were told before its day, or on its day if that's today. They're saved as waiting. It clears the same people that it would have when the owner looked.
- The page is sent everyone who is saved as waiting, unless they had left by both today and the last confirmed change. Which of them it offers a box to tick is only tested.

Of logins' names (src/logins.stet):
- Someone on the team can add a login exactly when its name can be seen, and no login that they may see has the same name.
- An edit is accepted only if it keeps the name just as it's written, or no other login that they may see has the new one. That such edits are accepted, and what a refusal says, are only tested.
- An addition or an edit that's refused changes nothing.
- The page is told that a login's name is repeated exactly when the user may see both it and another with the same name.

Of everything that's saved (src/rules.stet), which is also checked at every save:
- Someone who is recorded as told stays so until that login's owner confirms a later change. One that's dated today counts as later than whatever was recorded earlier today, so it's up to the owner's ticks to keep those who have the new password.
- No change is confirmed for a day that hasn't come, or that's listed then as a broadcast day.
- Only its owner edits or removes a login. A coordinator can hand it to someone else, including themselves.
- Only a coordinator sets leaving dates, broadcast days and the time zone, renames someone else, or lists them as disabled.
- Only the person or a coordinator changes their days off.
- Everyone who knows a password is a listed helper, and every login has an owner on the team, who may be disabled. It isn't proved that everyone who can sign in is on the team, so adding a login checks that.
- No helper is given another helper's name, and nobody on the team another member's. The exception is an admin who is added at start-up, who is always called "Admin". That every other name is accepted is only tested.
- No login, helper or team member is given a name that can't be seen. One that an earlier release saved may stay.
- No signed-in user's request changes the record of what a reminder allowed.
- An entry in a history is never edited, and only goes when its login does.

Of who sees what (src/access.stet and privacy.stet):
- An owner gets the plans and histories of just their own logins, and a coordinator gets all of them. A history holds no other login's entries.
- An owner who asks for the plan or the history of someone else's login gets the same refusal as if there were none.
- Looking up someone's days off is refused for anyone but that person or a coordinator. That the Days off screen uses that lookup is only tested.
- The list of new owners marks someone only for a user who may see the login, and only if they're off on its first day that needs cover. That it marks everyone who is off then is only tested.
- The compiler checks that only src/access.stet and the rules can open another person's login, history or days off.

### Where the proofs stop

- They take as given which date a moment falls on in the telethon's zone (src/wall_clock.stet), and so what today is and when a day ends.
- They take as given which names count as the same and which can be seen (src/lookalikes.stet), and that a helper or a team member is found under their name.
- They don't say that a request always finishes. They rely on Stet's libraries for saving data and for who is signed in.
- They don't cover data that an earlier release saved. A new release checks that as it starts, for unlisted helpers and owners.
- Apart from telling, confirming and handing over, they say what an edit can't do, and not that it saves what was typed.

## What's only tested

- That no shared password is asked for or stored. src/no_passwords.tests lists the fields of the signed-in screens and their dialogs, every call and every saved field, and fails if one of those gains another. It also sends a password anyway, and looks for it on the disk, in the log and in the mail. Nothing can stop someone from typing one as a name, a job or a broadcast's title.
- Dates in the time zone, a change of zone, and saving leaving dates, broadcast days, days off and a login's days. src/routes.tests runs generated steps against a plain model.
- That a confirmation's dialog offers a ticked box for everyone who knew the password or was waiting for it, and hadn't left by the day of the change. Also that changes which are confirmed late, with the boxes as they start, leave the same people knowing as if they'd been confirmed on the day, so long as nothing else was entered between.
- That logins which share a name are still planned, reminded of, confirmed and handed over.
- The limits on an absence, and which days the grid and the timeline mark as days off.
- That the bar's links work, that long names don't make a screen scroll sideways, and that a table's badges cover nothing (src/screens.tests).
- How the screens draw a report, the order of its lists, and what a history says and that it's complete.
- That a reminder, a correction or a mail about cover comes within the hour and only once, what it says, and that it names no helper. src/reminders.tests runs generated steps against a model of who is owed one, and src/corrections.tests against one that reads each mail as its owner would.
- That no other reply gives away another owner's login or days off, and that an invitation can be withdrawn only until it's accepted.
- What happens with stale screens, two people at once, lost replies and crashes, the upgrade of logins that the first release saved, opening data that has clashing names and open invitations (test/old_data/0002-clashing-names), is from before days off (test/old_data/0005-before-days-off), has an earlier reminder and names that can't be seen (test/old_data/0007-before-corrections) or has two logins with one name (test/old_data/0007-repeated-logins), and the check of old rows at start-up.

## Finding your way

src/ is the server. Start with state.stet for the data, rules.stet for what must hold, and access.stet for who sees what. windows.stet and planner.stet choose the days, plans.stet puts names to them, and reports.stet is what the screens read. wall_clock.stet turns moments into dates, days_off.stet keeps the days off, reminders.stet mails the owners, cover.stet mails the coordinators, and lookalikes.stet compares names and refuses those that can't be seen. The page starts in site/src/app.stet. Most tests are scenes that open the real page, and src/telethons.tests has the telethons that many of them use.

The page uses Stet's look, data_table, dialog, toasts, menus, tooltips, combobox and icons. The grid of weeks and the timeline are drawn by hand, since no part draws a calendar or a chart. The team, the broadcast days, someone's absences and a login's helpers are plain lists and not data_tables, since each has one natural order and no columns to compare.

## Putting it online
Stet's pages are experimental.

For a hosting service, run `stet release --verify --target x86_64-linux-gnu` and then `stet deploy docker`, which adds a Dockerfile and out/backup. Ship everything in out/, and give it these settings. `stet doc DEPLOY BACKUPS` has the rest.
- HOST=0.0.0.0 serves other machines, and PORT is 8080 by default. HOSTS lists the names that people call it by, separated by commas, such as notes.example.com or a router's nas.lan or nas.fritz.box. The server refuses any other, apart from an address or a local name such as localhost.
- STET_BEHIND_PROXY=https says that a proxy in front of it handles TLS. With no proxy, as on a local network, set it to `none`. Passwords and cookies then travel unencrypted.
- DATA is the folder that it saves in, which has to be on a disk that lasts. After the first start, set DATA_THERE=1, so that it won't start empty if that disk is missing. Back it up with `out/backup --from FOLDER --to NEW_FOLDER`, and never with cp.
- ADMIN_EMAIL and ADMIN_PASSWORD add an admin. Use an address that's yours, since its mail can reset the password. If no admin can sign in, a new address adds another.
- SMTP is the mail relay's HOST:PORT, and SMTP_LOGIN is user:password@HOST if it needs a login. MAIL_FROM is the sender's address, and SITE_URL is where a mail's links lead.

Admins give roles, and can demote or disable each other. Coordinators can invite and disable login owners.
