# Notes

There are no open questions. README.md says who may do what, and gives the limits.

## Rules that must always hold
1. No shared password is ever asked for or stored.
2. Someone who was told a password counts as knowing it until that login's owner confirms a later change. Nothing else ends it: not leaving, not a planned day going by, not a handover, and not removing the helper or the login.
3. Whatever anyone's days off, no change is planned on a broadcast day or in the past. Every deadline that can be met is met. Just the others are reported, and each is caught up on the first day that's allowed, even if that adds a change.
4. A change is planned on its owner's day off only if it shuts out someone whom no working day would serve, and it's then always shown as needing cover. No plan with fewer changes would keep this rule and the one before.
5. No change is confirmed for a broadcast day, even in an emergency, or for a day that hasn't come.
6. Confirming a change late, with the boxes as they start, leaves the same people knowing as confirming it on the day, if nothing else was entered between.
7. No screen or mail lets a change wait across a broadcast day without naming that day, and an owner is told if a day that their latest reminder allows goes on air.
8. A reminder or a correction goes only to the login's owner, and a mail about cover only to a coordinator or an admin. None goes to someone who can't sign in, or names a helper.
9. Only a login's owner records who was told, sets how soon it must change, confirms a change or removes it. Only they or a coordinator see it and who knows its password, or hand it over.
10. Every login has an owner on the team, and is flagged while they're disabled or haven't accepted their invitation.
11. Only a coordinator sets leaving dates, broadcast days and the time zone.
12. Only the person or a coordinator changes or sees their days off. The one exception is that a login's list of new owners marks who is also off on the day of its first change that needs cover.
13. A login's history is never rewritten while the login exists.
14. A name is checked only when it's new, so one that's saved blocks nothing, even if it's repeated or can't be seen. A refused name saves nothing, not even the rest of that edit.

## Other rules

### Dates
- The whole telethon has one time zone, which is UTC until a coordinator sets it. The date on which someone was told follows a change of zone. Dates that people typed, and those in a history, stay as they are.
- Dates are in the years 2000 to 2099. Broadcast days are added from today on, up to 31 at a time.
- Each team member has weekly days off and absences. Everyone starts with none, and they go when an invitation is withdrawn.
- An absence has a first and a last date, both included, and no reason. It starts today or later, lasts up to 92 days and may overlap another. It can be removed at any time, but not edited, and is kept after it ends. Absences are listed in the order that they start.

### Plans
- A login allows from 1 to 365 days. A helper's last day is a working day, so "within 3 days" means on one of the three days after it.
- The days that serve a leaver are those that meet their deadline, or else their one catch-up day. Where plans tie, the most urgent leaver's change takes in everyone that it can.
- Of the days that serve a change's whole group, it's planned for the first on which the owner is in, and can slip to the last such day. If the owner is off on all of them, it's planned for the first, can slip to the last, and needs cover. Consecutive broadcast days between the two are named as one range.
- Plans are made afresh from today, so a change that isn't confirmed moves on, and can come to need cover once its working days have gone by.
- A plan takes it that everyone who knows the password and is still here will be given each new one. Those who are waiting need it too, but cause no change until they're told. Someone with no leaving date causes no change.
- A login is planned around its present owner's days off, even if they're invited or disabled.
- A change that needs cover says so on every screen that gives its day, and in its owner's reminder. The calendar and the login's screen flag the login's first such change, however far off it is.
- The grid of weeks marks the viewer's own days off, and a login's timeline marks its owner's. Past weeks go by the weekly days off as they are now. On a phone, tapping a day lists its entries.

### Telling and confirming
- Being told is timed at the moment that it's recorded, and can't be taken back or backdated. A helper who has left can still be recorded as told. Someone whom the first release recorded counts as told at noon UTC on that date.
- A change can be confirmed for an owner's day off, and for an earlier day, but not for one before the last change. One for an earlier day doesn't clear anyone who was told on or after that day, and those who are ticked count as told at its end.
- A change that's dated today clears everyone who has been recorded so far, unless the date that they were told is still to come, as after the server's clock is set back.
- Everyone who hadn't left by the day of the change starts ticked as having the new password, including those who were waiting for the last one. For a change that's dated today, so does anyone who has left but was recorded as told today.
- Anyone who is unticked no longer counts as knowing the password. They're listed as waiting until they're told, leave, are removed or are marked as not needing it.
- A confirmation is refused if today's date, who knows the password, when they were told or their leaving dates changed since the owner looked.
- A helper can be removed only if they know no password, and a login, with its history, only if no helper knows its password. A history names people as they were at the time.

### Owners
- A login can be handed to someone who hasn't accepted their invitation, and the list of new owners marks them as invited. The invitation then can't be withdrawn.
- The flag for an owner who can't sign in is on the calendar and the login's screen. If they're both invited and disabled, it says that they can no longer sign in.

### Names
- Names are compared ignoring case and zero-width characters, with any run of white space as one space and none at the ends. Zero-width means all that Unicode calls ignorable by default, such as a soft hyphen. Accents count. Any edit of a name makes it new, even a respelling that compares the same.
- A new name for a login, a helper or a team member is refused at its field, and what was typed stays, if it can't be seen or is taken:
  - One can't be seen if it has only white space, zero-width characters and Braille blanks. It's refused in the words for an empty one.
  - A helper's is taken if another helper has it.
  - A team member's is taken if anyone else on the team has it, even if they're invited or disabled. An admin who is added at start-up is always called "Admin".
  - A login's is taken if another login that the person may see has it, whatever its kind. The refusal gives that one's name as it's saved, and its owner.
- The Logins table marks a login "Repeated name" if another in that person's list has the same name, even one that a search or a filter hides.

### Mail
- Mail comes within an hour of being owed, from 07:00 in the telethon's zone until the day ends, even on a broadcast day or a day off.
- An owner is owed a reminder of each login that has a change planned for today, whatever the reason. They hear of a login once a day, and again only after a confirmation, or a correction that said that no change is planned.
- A reminder allows the days from its change's day to its last day, apart from the broadcast days that it names. A correction is owed if one of those, today or later, goes on air, or if the next change's last day is now earlier. None is owed just because a change's first day moves later, once another change has been confirmed, or for mail from a release that had no corrections. A former or disabled owner gets theirs only if they have the login back and can sign in while it still matters.
- A correction gives the next change's day and last day, or says that none is planned. It names every broadcast day from today to that last day, and goes on as far as any that the reminder allowed. It's then the latest reminder. A reminder that's going out anyway serves as the correction, and its subject says so.
- Each coordinator and admin is owed a mail about each login, even their own, that needs cover today or on the next two days. It has the flag's sentence. They hear of a login this way once a day, whatever happens to it afterward.
- Mail that the relay doesn't take is tried again, and says what's true when it's sent. A reminder may then come at night, but the others wait for 07:00. Each can come twice if the server stops just as it's sent, and a reminder can on the day of an upgrade from a release that didn't record what it had mailed. If it isn't known whether a reminder went, both it and the one before are corrected.
