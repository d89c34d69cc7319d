# Notes

## Open questions
- Should a reminder be corrected when its change's first day moves later? If Hal's last day is put off after Ann was told to change it today, her change won't shut him out. The ticket asks for a correction only for a broadcast day or an earlier last day, so none is sent. The confirmation's dialog shows that he's staying, and she's reminded again on the new day.

## Rules that must always hold
1. No shared password is ever asked for or stored.
2. Someone who was told a password counts as knowing it until that login's owner confirms a later change. Nothing else ends it: not leaving, not a planned day going by, not a handover, and not removing the helper or the login.
3. No change is planned on a broadcast day or in the past.
4. Every deadline that can be met is met by the plan.
5. Every deadline that can't be met is reported, and no other is.
6. No plan with fewer changes would do, among those that use the owner's day off only to serve someone whom no working day would.
7. No change is confirmed for a broadcast day, even in an emergency, or for a day that hasn't come.
8. Only a login's owner records who was told, sets how soon it must change, confirms a change or removes it.
9. Only a login's owner or a coordinator hands it over, and every login has an owner who is on the team.
10. Only a coordinator sets leaving dates, broadcast days and the time zone.
11. A login, and who knows its password, is seen only by its owner and the coordinators.
12. A login's history is never rewritten while the login exists.
13. No screen or mail lets a change wait across a broadcast day without naming that day.
14. A reminder or a correction goes only to the login's owner, only if they can sign in, and never names a helper.
15. A login whose owner is disabled or hasn't accepted their invitation is always flagged.
16. A change is planned on its owner's day off only if it shuts out someone whom no working day would serve, and it's then always shown as needing cover.
17. Days off never change which deadlines are met or reported, delay a catch-up, or put a change on a broadcast day.
18. Only the person or a coordinator changes or sees their days off. The one exception is that a login's list of new owners marks who is also off on the day of its first change that needs cover.
19. A mail about cover goes only to a coordinator or an admin who can sign in, and never names a helper.
20. A refused name saves nothing, not even the rest of that edit.
21. Nothing but adding or renaming is refused because of a login's name. Logins that share one are planned, reminded of, confirmed and handed over like any others.
22. Confirming a change late, with the boxes as they start, leaves the same people knowing as confirming it on the day, if nothing else was entered between.
23. An owner is told of every broadcast day on which their latest reminder would let them change a password.

## Who may do what
| Person | Sees | Does |
|-|-|-|
| Visitor | The sign-in form | Nothing. People join by invitation |
| Helper | Nothing. Helpers have no account, so they can't find out what's still open to them | Nothing |
| Login owner | Their own logins, the helpers, the broadcast days, the team's names and their own days off | Adds logins and looks after them. Adds a helper who is missing, with no leaving date. Keeps their own days off |
| Coordinator | Every login too, and the team's email addresses and days off | Also keeps the helpers, leaving dates, broadcast days, time zone and anyone's days off, hands any login over, and invites and disables login owners |
| Admin | The same | Also gives roles |

## Other rules
- A helper's last day is a working day, so a change on it doesn't shut them out. "Within 3 days" means on one of the three days after it.
- A deadline that can't be met gets a change on the first day that's allowed, even if that adds one to the plan.
- The days that serve a leaver are those that meet their deadline, or else that one catch-up day. Where plans tie, the most urgent leaver's change takes in everyone that it can.
- Of the days that serve a change's whole group, it's planned for the first on which the owner is in, and can slip to the last such day. If the owner is off on all of them, it's planned for the first, can slip to the last, and needs cover. The plan names the broadcast days between the two as days to avoid, with consecutive ones as one range.
- Plans are made afresh from today, so a change that isn't confirmed moves on, and can come to need cover once its working days have gone by.
- A login goes by its present owner's days off, even if they're invited or disabled. An owner may confirm a change on a day off.
- Each team member has weekly days off, which are any of the seven weekdays, and absences. Everyone starts with none, and they go when an invitation is withdrawn.
- An absence has a first and a last date, both included, and no reason. It starts today or later, lasts up to 92 days and may overlap another. It can be removed at any time, but not edited, and is kept after it ends.
- A change that needs cover says so on every screen that gives its day, and in its owner's reminder. The calendar and the login's screen flag the login's first such change, however far off it is.
- The grid of weeks marks the viewer's own days off, and a login's timeline marks its owner's. Past weeks go by the weekly days off as they are now. On a phone, tapping a day lists its entries.
- A plan takes it that everyone who knows the password and is still here will be given each new one. Those who are waiting need it too, but cause no change until they're told. Someone with no leaving date causes no change.
- The whole telethon has one time zone, which is UTC until a coordinator sets it.
- Being told is timed at the moment that it's recorded, and can't be taken back or backdated. Someone who is ticked in a confirmation for an earlier day counts as told at the end of that day, so the next change clears them. The date of telling follows the time zone if that's changed. Dates that people typed, and those in a history, stay as they are. Someone whom the first release recorded counts as told at noon UTC on that date. A helper who has left can still be recorded as told.
- A change can be confirmed for an earlier day, but not for one before the last change. It doesn't clear anyone who was told on or after that day. One that's dated today clears everyone who has been recorded so far, unless the date that they were told is still to come, as after the server's clock is set back.
- When confirming, everyone who hadn't left by the day of the change starts ticked as having the new password, including those who were waiting for the last one, however late it's confirmed. For a change that's dated today, so does anyone who has left but was recorded as told today, since that may have been the new one. Anyone who is unticked no longer counts as knowing it, and is listed as waiting until they're told, leave or are marked as not needing it.
- A confirmation is refused if today's date, who knows the password, when they were told or their leaving dates changed since the owner looked.
- A login has from 1 to 365 days to change. Whoever adds it owns it. It can be removed, with its history, only once no helper knows its password.
- Owners aren't counted as knowing a password. One who leaves is added as a helper, and the new owner records that they were told.
- Coordinators are trusted to take over any login, and then have all of an owner's powers.
- A helper can be removed only if they know no password.
- Names are compared ignoring case and zero-width characters, with any run of white space as one space and none at the ends. Zero-width means all that Unicode calls ignorable by default, such as a soft hyphen. Accents count.
- A helper can't be added or renamed with another helper's name. Nobody can be invited or renamed with the name of anyone else on the team, even if they're invited or disabled. A helper and a team member may share a name. An admin who is added at start-up is called "Admin", and is never refused.
- A login can't be added or renamed with the name of another login that the person may see, whatever its kind. The refusal is at the name field, keeps what was typed, and gives the other's name as it's saved and its owner. A login never repeats itself, and a name is free once its login is removed or renamed.
- The Logins table marks a login "Repeated name" if another in that person's list has the same name, even one that a search or a filter hides. Repeats come from earlier releases, from a handover, or from two owners who can't see each other's logins.
- A name that has only white space, zero-width characters and Braille blanks is refused at the name field, in the words for an empty one, for a login, a helper or a team member. One that's saved already blocks nothing, and can be kept just as it's written or renamed. A broadcast's title isn't refused for this.
- Names that already clash block nothing else. Each can be kept just as it's written, but respelling it is a rename, so it's refused while the two still compare the same.
- Broadcast days are added from today on, up to 31 at a time. Dates are in the years 2000 to 2099.
- A login whose owner is disabled keeps its plan, and is flagged until it's handed over or they're enabled.
- A login can be handed to someone who hasn't accepted their invitation, and the list of new owners marks them as invited. Until they accept, it's flagged on the calendar and on its own screen. If they're disabled too, the flag says that instead. An invitation can't be withdrawn from someone who owns a login.
- From 07:00 in the telethon's zone until the day ends, a login's owner is mailed within an hour of its having a change planned for today, whatever the reason, including a handover. A later mail names only the logins that are new to them that day, and a login is new again once a change to it has been confirmed.
- A reminder allows the days from its change's day to its last day, apart from the broadcast days that it names. Its owner is mailed a correction if one of those, today or later, becomes a broadcast day, or if the next change's last day is now earlier than the reminder's. That comes within an hour, from 07:00 until the day ends, even on a broadcast day or a day off, and is then the latest reminder. A reminder that's going out anyway serves as the correction, and its subject says so.
- A correction gives the next change's day and last day. It names every broadcast day from today to that last day, and goes on as far as any broadcast day that the reminder allowed. If no change is planned, it says so, and the login is then new again that day.
- No correction is sent once another change has been confirmed, or for mail from a release that had no corrections. A former or disabled owner gets none, unless they have the login back and can sign in while it still matters.
- From 07:00 until the day ends, each coordinator and admin who can sign in is mailed within an hour of a login's having a change that needs cover today or on the next two days, even if the login is their own. The mail has the flag's sentence for each such login that they haven't heard of this way that day. A confirmation, a handover or a new day for the change doesn't make it new again.
- A reminder, a correction or a mail about cover that the mail relay doesn't take is tried again, and says what's true when it's sent. A reminder may then come at night, but the others wait for 07:00. Each can come twice if the server stops just as it's sent, and a reminder can on the day of an upgrade from a release that didn't record what it had mailed. If it isn't known whether a reminder went, both it and the one before are corrected.
