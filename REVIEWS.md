# Reviews

## 2027-01-09, at 582853b

### What was tried
- **In scenes:** changes that are confirmed late or twice, a dialog that's open across midnight or while a leaving date changes, two admins who disable each other at once, a demotion with the page open, inviting someone again, blank names, and a relay that's down for four days.
- **On the built server:** a stranger, another owner's login, a relay that defers or refuses three of six addresses, `kill -9` and a restart, a second server on the same data, and a journal that's cut short.
- **In Chromium:** dates that don't exist, a canceled edit, and 300 helpers with 25 logins, where the calendar took 1.6 s to draw and the server used 44 MB. Pictures of the calendar and a login's screen were looked at too.

One bug was found.

### Bug: a change that's confirmed late leaves out a waiting helper who has left since
The calendar then says that nobody can get in, while someone who has left has the current password.

**Input.** Ann owns Instagram, which allows 1 day. The last days are March 1 for Hal, March 4 for Kit and March 6 for Ida.
1. On Monday, March 1, Ann records telling all three.
2. On March 2 she confirms a change, with Kit ticked and Ida unticked. Ida is now waiting.
3. On Friday, March 5, the plan has a change that shuts out Kit, with "New password for Ida". Ann makes it, and gives Ida the new password.
4. On Monday, March 8, she opens "Confirm a change", sets "Changed on" to March 5, and confirms.

**The right answer.** The dialog has a ticked box for Ida, who was still here on the day of the change. She's then under "Who could still get in", with "Instagram should have shut out Ida by Sun, Mar 7." That's what Monday shows if Ann confirms on the 5th or the 6th. NOTES.md says that everyone who is staying starts ticked, "including those who were waiting for the last one". README.md said that the dialog offers a box for everyone who needs the new password, and that changes which are confirmed late leave the same people knowing.

**What it did.** On the 7th or the 8th, the dialog says only "This shuts out Kit.", with no box for Ida and no word about her. Once it's confirmed, the calendar says "Nobody who has left knows any of these passwords." and "No changes are needed." Helpers lists Ida as "Left", and no reminder comes. A helper with the same last day who wasn't waiting does get a ticked box.

### For the owner to decide
Each of these was seen. The first seven follow from README.md or NOTES.md.
1. **Two owners can each add an Instagram.** Bo's is accepted beside Ann's, and only the coordinators' table marks them. So the helpers can still be split between two entries, which the ticket set out to stop. Refusing Bo would show him a login that rule 11 hides.
2. **Nobody is mailed about a login whose owner is disabled.** With Bo disabled and his login overdue, neither he nor the admin got a mail in three days. The calendar flags it, but the Logins table doesn't, and such a login can read "On track" there.
3. **An owner who leaves isn't counted as knowing the password.** Once Ann is disabled and TikTok is handed to Bo, it says "No changes are needed", unless someone thinks to add her as a helper.
4. **A plan leaves out the change that a waiting helper will need.** In step 3 above it says to give Ida the password, and shows no change for her leaving the next day. That appears only once she's recorded as told.
5. **An emergency change on a broadcast day can't be confirmed for that day.** Those whom it shut out stay listed, and those who were given it have to be recorded under another date.
6. **A coordinator can erase a missed deadline.** The admin took over Bo's overdue login, confirmed a change and removed it, history and all.
7. **An owner can work out another's days off.** Ann marked herself off all week, and chose whom to tell a spare login's password. The list of new owners then told her whether Bo was off on the day after that helper's last.
8. **Changing the date can tick a box again.** Untick Max in a confirmation, set the date to the day that he was told, and then to a later one. He's ticked once more, and would be saved as told, which can't be taken back.

## 2027-01-09, a second review, at a457985
The code is the same as in the review above, so that bug is still open.

### What was tried
- **In Chromium, on the built server:** the links in the bar, double clicks, dates that are half typed, Back and Forward between two people's days off, a session that ends or a login that's handed over while its screen is open, eight tabs at once, five languages and zones, long and right-to-left names, and widths from 375 to 1440 pixels.
- **In scenes:** random clicks and keys, a leaving date or a broadcast that's entered after the plan or the mail was read, control characters in a login's name, and midnight in Kathmandu.
- **Accounts and starting up:** inviting an address that's taken, links for someone who is then disabled, a restart with each kind of ADMIN_EMAIL, and a data folder that's missing or reached through a link. `stet release` passes. `--verify` and `stet deploy docker` need tools that weren't installed, so backups weren't tried.
- **Size:** a last day in 2099 drew in 0.9 s. With 1,000 helpers, 22 logins and 80 broadcast days, the calendar drew in 2.4 s. A login that all 1,000 know took 4.3 s to draw, and 14 s to confirm a change to.

One bug was found, and two small faults of layout.

### Bug: the Calendar link in the bar doesn't work
It's the first link on every signed-in screen, and is meant to lead to the app's main one.

**Input.** Sign in as anyone, click "Logins", and then click "Calendar".

**The right answer.** The calendar opens, as it does from the "Changeover" logo.

**What it did.** The page stays on Logins, and shows no message. The browser's console has a panic: "this link has data that doesn't fit in its address, such as an empty part of its path". The Tab key skips the link, too. It's the same from Helpers, On air, Days off, Your account and a login's screen, for an admin at 1280 pixels and an owner at 375. The release build does it too. In a scene, `joined("ann").open_tab("/logins").click("Calendar")` panics. Until it's fixed, use the logo.

### Two faults of layout
1. **"Needs cover" hides part of a date.** In the Logins and Helpers tables at 1280 pixels, the badge should follow the date. It covers the last 3 pixels of it, which is about half of the 9 in "Sat, Jan 9".
2. **A line under "Who could still get in" doesn't wrap.** "JustGiving donation page: change today (needs cover)" should stay in its column, but makes the calendar scroll sideways at 375 and 1024 pixels. With a 77-character web address as the login's name, the day of the change is off the screen at 1280.

### For the owner to decide
Each of these was seen, and none breaks a rule in NOTES.md.
1. **A leaving date that's entered late can hide someone who has the new password.** On Friday, March 5, the plan says "New password for Max", who has no leaving date, and Ann sends it to him. Before she confirms, a coordinator enters March 4 as his last day. The dialog now says "This shuts out Kit and Max", with no box for him, and the calendar then says "Nobody who has left knows any of these passwords." If she confirms first, he's rightly listed as able to get in. So is he if she thinks to record him under "Who have you told?". README.md says that the dialog has a box for everyone who "may have been told it", which promises more than this.
2. **Nobody is asked for a missing leaving date.** Ann adds Zed, is told "A coordinator will enter their last day", and records telling him. A week later the admin has had no mail, the calendar doesn't name him, and the login is "On track". Helpers lists those with no date last. If the date is never entered, he's never shut out.
3. **A reminder isn't corrected when its last day moves.** On March 2, Ann is mailed "change it today, or by Thu, Mar 4 at the latest." A coordinator then adds a broadcast for March 3 and 4. Her next mail is on March 5, and says that a deadline has been missed. If she goes by the first, she may change the password on air.
4. **A history doesn't show all that ends a warning.** A confirmation's entry doesn't say whom it shut out, so one that's made on the wrong login is hard to put right. Clearing an overdue helper's last day leaves no entry at all.
5. **A mail's dates have no year,** though the screens add one. With 365 days allowed, a mail on March 2, 2027 says "or by Tue, Feb 29 at the latest."
