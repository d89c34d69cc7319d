# Reviews

## 2027-01-09, at 582853b

### What was tried
- **In scenes:** changes that are confirmed late or twice, a dialog that's open across midnight or while a leaving date changes, two admins who disable each other at once, a demotion with the page open, inviting someone again, blank names, and a relay that's down for four days.
- **On the built server:** a stranger, another owner's login, a relay that defers or refuses three of six addresses, `kill -9` and a restart, a second server on the same data, and a journal that's cut short.
- **In Chromium:** dates that don't exist, a canceled edit, and 300 helpers with 25 logins, where the calendar took 1.6 s to draw and the server used 44 MB. Pictures of the calendar and a login's screen were looked at too.

One bug was found.

### Bug: a change that's confirmed late leaves out a waiting helper who has left since
The calendar then says that nobody can get in, while someone who has left has the current password.

**Input.** Ann owns Instagram, which allows 1 day. The last days are March 1 for Hal, March 4 for Kit and March 6 for Ida.
1. On Monday, March 1, Ann records telling all three.
2. On March 2 she confirms a change, with Kit ticked and Ida unticked. Ida is now waiting.
3. On Friday, March 5, the plan has a change that shuts out Kit, with "New password for Ida". Ann makes it, and gives Ida the new password.
4. On Monday, March 8, she opens "Confirm a change", sets "Changed on" to March 5, and confirms.

**The right answer.** The dialog has a ticked box for Ida, who was still here on the day of the change. She's then under "Who could still get in", with "Instagram should have shut out Ida by Sun, Mar 7." That's what Monday shows if Ann confirms on the 5th or the 6th. NOTES.md says that everyone who is staying starts ticked, "including those who were waiting for the last one". README.md said that the dialog offers a box for everyone who needs the new password, and that changes which are confirmed late leave the same people knowing.

**What it did.** On the 7th or the 8th, the dialog says only "This shuts out Kit.", with no box for Ida and no word about her. Once it's confirmed, the calendar says "Nobody who has left knows any of these passwords." and "No changes are needed." Helpers lists Ida as "Left", and no reminder comes. A helper with the same last day who wasn't waiting does get a ticked box.

### For the owner to decide
Each of these was seen. The first seven follow from README.md or NOTES.md.
1. **Two owners can each add an Instagram.** Bo's is accepted beside Ann's, and only the coordinators' table marks them. So the helpers can still be split between two entries, which the ticket set out to stop. Refusing Bo would show him a login that rule 11 hides.
2. **Nobody is mailed about a login whose owner is disabled.** With Bo disabled and his login overdue, neither he nor the admin got a mail in three days. The calendar flags it, but the Logins table doesn't, and such a login can read "On track" there.
3. **An owner who leaves isn't counted as knowing the password.** Once Ann is disabled and TikTok is handed to Bo, it says "No changes are needed", unless someone thinks to add her as a helper.
4. **A plan leaves out the change that a waiting helper will need.** In step 3 above it says to give Ida the password, and shows no change for her leaving the next day. That appears only once she's recorded as told.
5. **An emergency change on a broadcast day can't be confirmed for that day.** Those whom it shut out stay listed, and those who were given it have to be recorded under another date.
6. **A coordinator can erase a missed deadline.** The admin took over Bo's overdue login, confirmed a change and removed it, history and all.
7. **An owner can work out another's days off.** Ann marked herself off all week, and chose whom to tell a spare login's password. The list of new owners then told her whether Bo was off on the day after that helper's last.
8. **Changing the date can tick a box again.** Untick Max in a confirmation, set the date to the day that he was told, and then to a later one. He's ticked once more, and would be saved as told, which can't be taken back.
