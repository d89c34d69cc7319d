# Changeover

Changeover is a web app for a charity telethon whose short-term helpers share logins, such as its Instagram account. When a helper leaves, each password that they know has to change. The app plans the fewest changes that shut everyone out on time, and shows who could still get in and who will need each new password. It never asks for those passwords. The only ones that it takes are for its own accounts, and it saves just their hashes.

A coordinator enters the helpers' last days, and the broadcast days when nothing may change. Each login's owner records who was told its password, and confirms each change. Plans keep off an owner's days off where they can, and a change that can't is said to need cover. Owners are mailed when a change is due or a reminder has stopped being true, and coordinators when cover is needed.

## Trying it

You need Stet, and Node 22.15 or later. Start the app from this folder:

    ADMIN_EMAIL=you@example.com ADMIN_PASSWORD=choose-one stet run --watch

In this example, Hal left yesterday and still knows the password for Instagram.

1. Open http://127.0.0.1:8081, and sign in as you@example.com with the password `choose-one`. Note the date at the top of the calendar, which is today's in UTC.
2. Go to **Helpers** and press **Add a helper**. Enter the name Hal, give the day before that date as his last day, and press **Add**. Add Ida in the same way, but leave her last day blank.
3. Go to **Logins** and press **Add a login**. Name it Instagram, leave it with 3 days to change, and press **Add**. Its screen opens.
4. Under **Who have you told?**, type and choose Hal and then Ida, and press **Record**.
5. Read the plan under **Planned changes**. It has one change, for today, which can wait two more days at the latest. It shuts out Hal, and the new password is for Ida. The **Calendar** now lists Hal under "Who could still get in".
6. This is when you would change the real password and give it to Ida. Follow "Instagram: change today" on the calendar, and press **Confirm a change**. Hal starts ticked, since you recorded telling him today and that might have been the new password. Untick him, and press **Confirm**.

Only Ida is now listed as knowing the password, and the calendar says "Nobody who has left knows any of these passwords."

For a real telethon, set the time zone and the broadcast days under **On air**, and invite the others under **Team**. Everyone enters their own **Days off**. While you're trying it, each mail is printed in the terminal, and what you enter is saved in data/.

## Who may do what

| Person | Sees | Does |
|-|-|-|
| Visitor | The sign-in form | Nothing. People join by invitation |
| Helper | Nothing. Helpers have no account, so they can't find out what's still open to them | Nothing |
| Login owner | Their own logins, the helpers, the broadcast days, the team's names and their own days off | Adds logins, which they then own, and looks after them. Adds a helper who is missing, with no leaving date. Keeps their own days off |
| Coordinator | Every login too, and the team's email addresses and days off | Also keeps the helpers, leaving dates, broadcast days, time zone and anyone's days off, hands any login over, and invites and disables login owners |
| Admin | The same | Also gives roles |

NOTES.md has the rest of the rules.

## What's proved

The proofs go by what has been recorded, and "coordinator" includes admins.

- **Plans.** No change is planned on a broadcast day or in the past. Every deadline that can be met is met, and just the others are reported. A change falls on its owner's day off only for someone whom no working day would serve, and it then needs cover. No plan with fewer changes does all that. Each change names just the people whom it shuts out, those who need the new password, and the broadcast days that it could slip across.
- **Who knows a password.** Someone who is recorded as told stays so until the login's owner confirms a later change. One that's dated today counts as later than whatever was recorded earlier today. No change is confirmed for a day that hasn't come, or that's listed then as a broadcast day. "Who could still get in" has just those in the plans whose last day has passed.
- **Who may do what.** An owner gets the plans and histories of just their own logins, and a coordinator gets them all. Only its owner edits or removes a login, though a coordinator can hand it over. Only a coordinator sets leaving dates, broadcast days and the time zone. Only the person or a coordinator looks up or changes their days off. An entry in a history is never edited.
- **Mail.** A reminder or a correction goes to the owner alone, and a mail about cover to a coordinator alone, and only if they can sign in. Each is written from just the logins that are owed one, going by the record of earlier mail.
- **Names.** No helper, team member or login is given a name that can't be seen. No helper is given another helper's name, and nobody on the team another member's, apart from an admin who is added at start-up. A login isn't added or renamed with the name of another that the person may see.

The proofs take as given which date a moment falls on, which names count as the same or can be seen, that a person is found under their name, and Stet's libraries for saving and signing in. They don't say that a request always finishes, and they don't cover data that an earlier release saved.

## What's only tested

- Tests check that no shared password is asked for or stored. Nothing can stop someone from typing one as a name, a job or a broadcast's title.
- They check what the screens and the mails say, which boxes a confirmation offers, and that confirming late leaves the same people knowing.
- They check that mail is sent at all, that it comes within the hour and only once, that it's recorded, and that it names no helper.
- They check that edits save what was typed, that dates follow the time zone, and which of two equally short plans is chosen.
- They check that no other reply gives away someone else's login or days off.
- They try stale screens, two people at once, lost replies, crashes, and data from earlier releases.

## Its limits

- **Owners aren't counted as knowing a password.** One who leaves or is disabled causes no change, and isn't shown as able to get in. Add them as a helper, and have the new owner record that they were told.
- **Coordinators are trusted.** One can take over any login, and then has all of an owner's powers. So they could confirm a change that wasn't made, and remove the login with the history that would show it.
- **A last day that's backdated between a change and its confirmation hides who has the new password.** The app can't know which one that helper has, so the dialog names them as shut out. An owner who gave them the new one has to record that under "Who have you told?".
- **Two owners can each add a login with the same name.** A name is compared only with the logins that the person may see, so that a refusal gives away nobody else's. The coordinators' Logins table marks both as "Repeated name".
- **The list of new owners gives away one day at a time.** It marks who is also off when a login first needs cover. An owner who keeps editing their own days off and logins can move that day, and so learn of others.

## Putting it online

Stet's pages are experimental.

For a hosting service, run `stet release --verify --target x86_64-linux-gnu` and then `stet deploy docker`, which adds a Dockerfile and out/backup. Ship everything in out/, and give it these settings. `stet doc DEPLOY BACKUPS` has the rest.
- HOST=0.0.0.0 serves other machines, and PORT is 8080 by default. HOSTS lists the names that people call it by, separated by commas, such as notes.example.com or a router's nas.lan or nas.fritz.box. The server refuses any other, apart from an address or a local name such as localhost.
- STET_BEHIND_PROXY=https says that a proxy in front of it handles TLS. With no proxy, as on a local network, set it to `none`. Passwords and cookies then travel unencrypted.
- DATA is the folder that it saves in, which has to be on a disk that lasts. After the first start, set DATA_THERE=1, so that it won't start empty if that disk is missing. Back it up with `out/backup --from FOLDER --to NEW_FOLDER`, and never with cp.
- ADMIN_EMAIL and ADMIN_PASSWORD add an admin. Use an address that's yours, since its mail can reset the password. If no admin can sign in, a new address adds another. The server starts without them, but at first nobody can then sign in.
- SMTP is the mail relay's HOST:PORT, and SMTP_LOGIN is user:password@HOST if it needs a login. MAIL_FROM is the sender's address, and SITE_URL is where a mail's links lead. SMTP=log prints each mail instead of sending it.

Admins give roles, and can demote or disable each other. Coordinators can invite and disable login owners.

## Working on it

The server is in src/, the page is in site/, and share/ has what both use. In src/, start with state.stet for the data, rules.stet for what must hold, and access.stet for who sees what.

- windows.stet and planner.stet choose a plan's days, and plans.stet puts names to them. outlook.stet makes a login's plan from what's saved, and reports.stet sends it to the screens.
- mail_schedule.stet says when to look for mail, and team_mail.stet sends it. reminders.stet, corrections.stet and notices.stet make the owners' mail, and cover.stet makes the coordinators'.
- naming.stet checks each new name.

Most tests are scenes, which run the real page against the real server. AGENTS.md says where their helpers are. The tests of layout need Chromium. A change has to pass the first of these commands, and one that changes a saved type needs the second too:

    stet prove --thorough && stet test --thorough --scripts
    stet accept

The page starts in site/src/app.stet. It uses Stet's look, data_table, dialog, toasts, menus, tooltips, combobox and icons. The grid of weeks and the timeline are drawn by hand, since no part draws a calendar or a chart. The team, the broadcast days, someone's absences and a login's helpers are plain lists and not data_tables, since each has one natural order and no columns to compare.
