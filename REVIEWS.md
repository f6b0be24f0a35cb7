# Reviews

## 2027-01-08, at f3e46b4
I found two bugs. Neither loses data, and I couldn't overfill the list or get anyone counted twice.

### Bugs
**1. With thousands of long reports, the number of people needed can't be lowered, even if no bug would come back.**
- Input: start the built server with STET_MEMORY=256M. Report 5,500 bugs with 5,000 "🐛" as each one's details, which is the size that README.md says is tested. Archive none. As an admin, change the people needed from 3 to 2, by `limits/set`.
- Right answer: it's saved. NOTES.md allows a refusal only when thousands of very long reports "would come back at once", and here the archive is empty.
- What it did: 507, "this needs more than a request's memory limit of 201326592 bytes: ask for less at a time", and again after a restart. The server isn't full: it takes new reports, more places and a higher number of people. So an admin can go from 3 to 4, and then can't go back.
- With 256 MB, it works at 4,000 such reports and fails at 4,500. With 5,000 plain letters in each, it works at 14,000 and fails at 16,000. With STET_MEMORY unset on a 24 GB machine, it works at 11,000 of the longest and fails at 16,500, with a 413.

**2. The Admit dialog's Rank goes blank if the list shrinks while it's open.** This one is small.
- Input: #1 to #4 are listed, and #5 waits. Tia presses Admit on #5, and chooses "4, above “Bug 4”". Another triager marks #1 fixed.
- Right answer: the field shows the rank that #5 will get, which is now "4, at the end". NOTES.md says that a bug gets the rank that was chosen, by number.
- What it did: the field is empty, with no message. Admit still works, and puts #5 fourth, below Bug 4. So the last thing that Tia was shown is "above “Bug 4”".

### For the owner to decide
README.md or NOTES.md names each of these gaps. I tried each one, and it could hurt someone.

- **A sighting from before a displacement can count through a merge.** Bo presses "Add my sighting" on #2, and his request takes 5 seconds. After 1 second, Tia archives #1, and she later merges #2 into it. Bo is counted for #1, though the brief says that only later sightings count. If she marks #1 fixed instead, the merge reopens it.
- **A sighting in the same minute as a displacement or a fix is taken to be before it.** A bug is archived at 9:00:10. At 9:00:40, Bo gives 9:00, the latest time that he can. He isn't counted, and the history says for good that he "saw it before it was archived". Likewise, a fixed bug stays fixed. He's told, and can add another sighting.
- **The same goes for the hour that's repeated when the clocks go back.** In New York, a bug is archived at the first 1:45 AM of November 7, 2027. Bo sees it at the second 1:30 AM, and gives that. He isn't counted, and his line shows a time an hour too early, with nothing to say which 1:30 it is.
- **A sighting that's dated before a fix leaves the bug fixed,** and isn't in the news. That's still the open question in NOTES.md.
- **A disabled admin's invitation from an earlier release still works.** On the build of 77a28aa, Bea invited a new admin. After an upgrade, I disabled Bea. The link was accepted, and its user is an admin.
- **One person can have two accounts,** and so count twice, if an admin invites both ann@example.com and ann+1@example.com.

The owner has already settled these, which work as NOTES.md says: a member can take on a listed bug and mark it fixed, a member can be "Adrnin" beside "Admin", and one member can fill 256 MB with about 7,600 reports.

### What else I tried
- On the built server: six people admitting, archiving, fixing, merging and sighting at once, and then a kill. All 2,507 acknowledged sightings were there once each, and the totals added up. A second server on the same folder, and a data file cut short, were both refused. Also upgrades from two earlier releases, and changing ADMIN_EMAIL.
- Odd input: times from the year 1 to 202703, with microseconds or an offset; extreme ranks, pages and cursors; markup and control characters in reports; look-alike names and addresses; and searches in six scripts.
- In the page: double presses, lost replies, outages, a restart, and reload or Back with a note typed. Other triagers' work while a dialog was open. A correction made and undone, a history of two pages, a team of 31, an invitation 120 days old, and a phone's width.
- As a visitor, a member and a triager: screens and calls that aren't theirs.

## 2027-01-08, a second review, at 93bcb0f
The code hasn't changed since the review above, so I looked elsewhere, mostly with the built server and Chromium. I found two bugs, which take the same character. Neither loses data or changes a count.

### Bugs
**1. A member can take a teammate's name, by adding a character that doesn't show.**
- Input: Tia is a triager. Cy, a member, opens Your account, and changes her name to "Tia" followed by U+FFFC, the object replacement character. Each of them then adds a sighting of the same bug.
- Right answer: the name is refused, as it is with U+2800 or U+3164. NOTES.md says that no name may have an invisible character, and that nobody gets one that passes for a teammate's. The owner has accepted some names that look nearly alike, but none with a hidden character.
- What it did: "Your name has been changed." Both lines of the history read "Tia saw it", and the two names are the same width, 19.98 pixels. No reader can tell which note is Cy's.
- `people/invite` likewise accepts "Admin" followed by U+FFFC, and a name that's only U+FFFC.

**2. A bug can be displaced with a reason that nobody can see, or reported with such a title.**
- Input: on a full list, a triager admits #8 in place of #1, and pastes just U+FFFC as the reason. A member pastes the same as a new report's title.
- Right answer: both are refused. NOTES.md says that a new title or reason has at least one character that shows, and the brief says that a displaced bug rests in the archive with the reason.
- What it did: both were saved. Archive shows "Displaced by #8" with a blank where the reason goes, and a reason can't be corrected. The new bug's row on the board has no title, so there's nothing to click to open it.

To look for others, I drew characters up to U+1FFFF in Chromium, leaving out letters with no case, spaces, ignorable and private characters, and unassigned ones above U+FFFF. U+FFFC was the only blank one that passed as a title. Five unassigned ones, such as U+FB37, also drew nothing here and passed in a name, though that may depend on the font.

### For the owner to decide
- **Setting the server's clock back can make earlier sightings count.** README.md says that the proofs trust the clock. In a scene, with the clock ten minutes fast, Ann reported #2, and Bo and Cy saw it. The clock was put right. Tia then turned #1 down, and merged #2 into it. #1 came back, though all three had seen #2 before #1 was archived. It also goes the other way. A bug was archived while the clock was an hour fast, and once that was put right, a time given 15 minutes after the archiving was taken to be before it.

### What else I tried
- Accounts: being disabled or demoted with a page open, and two admins demoting each other at once, 100 times. A session that ends under the Admit dialog or a typed note, with the same person or another signing in. A change of password, and a team of 1,500.
- Mail, through a relay on this machine: addresses that it refuses, defers or hangs on, among good ones. An outage with a kill, an invitation withdrawn during it, and one sent again. The good ones all arrived. If the relay refuses one, only the server's log says so.
- In the page: dragging while others admit, fix and rank. Changing the loser after choosing a rank. A confirmation or a merge's choices overtaken by someone else, and two corrections at once. A typed time through a reload, Back and a closed tab. Six locales in seven time zones, odd addresses and limits, a table's last page emptying, 320 pixels, dark mode, and 2,800 random steps.
- Size: 20,000 short reports coming back at once, a merge of 60,000 sightings, and searches of 5,500 long reports in Russian, Korean and Vietnamese. Each took under a second. After a flood of reports, and one of corrections, README.md's steps to recover worked.
- Not tried: backups and the Dockerfile. `stet release` passed, but `--verify` and `stet deploy` need tools that this copy of Stet lacks.
