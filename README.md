# Changeover

A calendar for a telethon whose short-term helpers share logins. It plans the fewest password changes that shut each helper out on time, keeps clear of broadcast days, and shows who could still get in and who will need each new password. It has no field for those passwords. The only ones that it takes are for its own accounts, and it saves just their hashes.

A coordinator enters leaving dates and broadcast days. Each login's owner records who was told its password, sets how soon it must change, and confirms each change. Owners are mailed on the mornings when they have one to make. NOTES.md has the rules, and the questions that the brief left open.

## Starting it

    ADMIN_EMAIL=you@example.com ADMIN_PASSWORD=choose-one stet run --watch

Open http://127.0.0.1:8081 and sign in. Set the time zone under On air, and invite the others under Team. `stet run` prints each invitation in the terminal, and a built server does that with SMTP=log. The server also starts with no settings, but then nobody can sign in. `stet run --watch` and the tests need Node 22.15 or later, and the timeline's test needs Chromium.

    stet prove --thorough && stet test --thorough --scripts    # what a change has to pass
    stet accept                                                # after changing a saved type

## What's proved

Of the planner (src/planner.stet), for any departures, broadcast days and today:
- No change is planned on a broadcast day or in the past.
- Every deadline that can be met is met, even if a change slips to the last day that the plan allows it.
- A deadline is called impossible exactly when no allowed day meets it. That helper is then shut out on the first day that is allowed.
- No plan with fewer changes does all of that.

The planner works on day numbers. Gathering its input, counting a deadline from a leaving date, and turning its answer into names and dates are only tested.

Of every change to the saved data (src/rules.stet), where these are also checked as it's made:
- Someone who is recorded as told stays so until that login's owner confirms a later change.
- No change is confirmed for a day that hasn't come, or that's listed then as a broadcast day.
- Only its owner edits or removes a login. A coordinator can hand it to someone else, including themselves.
- Only a coordinator sets leaving dates, broadcast days and the time zone.

Those say what can't happen. That each allowed action works, and working out today's date, are only tested.

The function that opens a login for a user is proved to do so for just its owner and the coordinators. The compiler checks that no other code reads a saved login, apart from the rules and the owner's own reminder.

## What's only tested

- Three rules are checked on every change, but aren't proved: everyone who knows a password is a listed helper, every login has an owner on the team, and a login's history isn't rewritten.
- Everything on the screens and in the reminders, including who could still get in and who needs the new password.
- That no reply gives away another owner's login, and what happens with stale screens, two people at once, lost replies and crashes.

## Finding your way

src/ is the server. Start with state.stet for the data, rules.stet for what must hold, and access.stet for who sees what. windows.stet and planner.stet choose the days, plans.stet puts names to them, and reports.stet is what the screens read. The page starts in site/src/app.stet. Most tests are scenes that open the real page, and src/plans.tests describes the telethon that many of them use.

The page uses Stet's look, data_table, dialog, toasts, menus, tooltips, combobox and icons. The grid of weeks and the timeline are drawn by hand, since no part draws a calendar or a chart. The team, the broadcast days and a login's helpers are plain lists and not data_tables, since each has one natural order and no columns to compare.

## Putting it online
Stet's pages are experimental.

For a hosting service, run `stet release --verify --target x86_64-linux-gnu` and then `stet deploy docker`, which adds a Dockerfile and out/backup. Ship everything in out/, and give it these settings. `stet doc DEPLOY BACKUPS` has the rest.
- HOST=0.0.0.0 serves other machines, and PORT is 8080 by default. HOSTS lists the names that people call it by, separated by commas, such as notes.example.com or a router's nas.lan or nas.fritz.box. The server refuses any other, apart from an address or a local name such as localhost.
- STET_BEHIND_PROXY=https says that a proxy in front of it handles TLS. With no proxy, as on a local network, set it to `none`. Passwords and cookies then travel unencrypted.
- DATA is the folder that it saves in, which has to be on a disk that lasts. After the first start, set DATA_THERE=1, so that it won't start empty if that disk is missing. Back it up with `out/backup --from FOLDER --to NEW_FOLDER`, and never with cp.
- ADMIN_EMAIL and ADMIN_PASSWORD add an admin. Use an address that's yours, since its mail can reset the password. If no admin can sign in, a new address adds another.
- SMTP is the mail relay's HOST:PORT, and SMTP_LOGIN is user:password@HOST if it needs a login. MAIL_FROM is the sender's address, and SITE_URL is where a mail's links lead.

Admins give roles, and can demote or disable each other. Coordinators can invite and disable login owners.
