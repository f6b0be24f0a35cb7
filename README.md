# The Short Bug List

A bug triage board with a fixed number of places. Anyone on the team reports bugs and adds sightings, and can say when in the last 90 days they ran into one. Triagers keep a short ranked list of those that the team will really fix, and admit a bug to a full list only by naming the one that it displaces. That one rests in the archive with the reason, until enough different people have run into it again. A triager can merge a duplicate into the bug that's kept, which takes in its sightings. NOTES.md has the rules, and the questions that the brief left open.

    ADMIN_EMAIL=you@example.com ADMIN_PASSWORD=… stet run --watch

Then sign in at http://127.0.0.1:8081, and invite people from Team. Their mail is printed until you set up a relay. Nobody can join uninvited, so a server that has never had those two settings starts, but has no accounts. Only admins invite. Any admin can demote or disable any other, which withdraws that admin's open invitations. `--watch` and the tests need Node 22.15 or later.

## What's proved
`stet prove` shows the rules below, for a server that starts from no data. The proofs trust Stet's store, which makes changes one at a time, and the server's clock. They leave out a request that panics or runs out of memory, which saves nothing. So "accepted" assumes that there's enough memory. There isn't enough to lower the number of people needed if thousands of very long reports would come back at once.

A bug's *stage* says whether it's waiting, listed, archived, fixed or merged. Its *fixer* is whoever has taken it on. Its *revision* is a number that a request carries, to say which version of the bug the person saw. The *limits* are the number of places, and the number of people needed for another hearing. An admin is a triager too.

### Of every change that's saved
These are also checked before each save.

- The list never has more bugs than places. It has each listed bug once, and no others.
- A bug gets onto a full list only by displacing one, and each one's history names the other. Nothing is displaced while a place is free.
- A bug leaves the list only by being marked fixed, by going to the archive with a reason, or by being merged into another listed bug.
- A bug enters the archive with nobody counted toward another hearing. Everyone who then adds a sighting is counted, once for each account, unless they give a time that isn't after it was archived. So is everyone who reported or saw a duplicate after then, once that's merged into it. Nobody else is.
- No bug stays in the archive once enough people are counted, and none leaves sooner, except by being merged.
- A fixed bug reopens exactly when it gets a sighting from after its fix, directly or through a merge. A new sighting with no time given is always from after the fix.
- A merge adds the duplicate's totals to those of the bug that's kept, and gives each a line of history that names the other.
- A merged bug never changes again, and always leads to the one unmerged bug that has its sightings.
- Only a triager admits, archives, ranks or merges a bug. Only a triager or its fixer marks it fixed. Only an admin sets the limits.
- Only a triager or its reporter corrects a report. The reporter can't once a triager has decided about the bug, or merged a duplicate into it.
- No bug is deleted. History is only added to, and only under the caller's own account.
- A sighting's time never changes, and is never later than when it was added.
- A new title or reason has a character that shows. Which characters show is only tested.
- Each new bug, and each change to a bug's report, stage or fixer, adds a line at the end of its history. The line says what kind of change it was, and when.
- A bug's revision goes up exactly when its report, stage or fixer changes.
- A bug's date is when it reached its present stage. Only a sighting or a merge changes its totals of sightings and people, and each one is added in.
- Only an admin, or the settings that add one, adds a name to the team. Only a triager changes someone else's.
- An invited person's name is saved along with the admin who invited them. No admin can put an invitation down to another.
- Nobody gets a name that has an invisible character, or that passes for a teammate's. Which characters are invisible, which belong to an emoji, and which names pass for each other, is only tested.

### Of each kind of request
The team:
- Every request to join without an invitation is refused.
- **Disabling or demoting someone withdraws the open invitations that they were the last to send.** It's proved that those people's names are removed and no others, and that restoring the sender brings none back. That the accounts and links go too is checked before each save, and tested. Some invitations from earlier releases stay, as the end of this file says.
- An invitation is saved with the address, name and role that were sent, under whoever sent it. A new name or role is saved as it was sent.
- Inviting, renaming, giving a role, disabling and withdrawing an invitation change no bug, and neither the list nor a limit.

The list:
- **On a full list, the bug that the triager names is the one archived,** with their reason and the admitted bug's number. No third bug changes.
- An admitted bug lands at the rank that was asked for, or the nearest one. A bug that's moved lands where it was put. Admitting, moving, archiving and fixing leave the other bugs in their order.
- Archiving, taking on, unassigning, fixing and sighting change the bug that was named, and no other. The reason or the note is saved as it was sent.
- A decision about a bug is accepted exactly when the person may make it, the bug's stage and the list allow it, any reason has a character that shows, and each revision that it carries is the latest. An admission carries the displaced bug's too.
- Both limits are saved as they were sent. They're accepted exactly when an admin sends them, nobody has changed them meanwhile, and the list fits. The list keeps its bugs and their order.
- No decision, move or sighting changes either limit. Taking on, unassigning and sighting leave the list as it was.

Sightings:
- **A sighting of an archived or fixed bug is refused unless it carries the bug's latest revision.** So one that was sent before that bug was archived or fixed isn't counted and doesn't reopen it, however late it arrives. That doesn't hold for a sighting of a duplicate, as "Merges" says below.
- A sighting of a waiting or listed bug is never refused for its revision. One of a merged bug is always refused.
- **A sighting's time is saved as it was sent.** A time in the future, or more than 90 days back, is refused, and no other time is.
- A sighting whose time isn't after the bug was archived or fixed changes only that bug's totals and history.

Merges:
- **A merge loses no sighting and doubles none:** the totals of all unmerged bugs add up to the same as before.
- **If the kept bug is archived, a merge counts exactly those who have reported or seen the duplicate since then.** That includes any bug that was merged into the duplicate. If the kept bug is fixed, it reopens exactly when there's such a person since the fix.
- A merge goes by the time that was given for each sighting, or else by when the server saved it, and a tie isn't after. So a duplicate's sighting with no time given can count even though it was sent just before the kept bug was archived or fixed.
- A merge closes the duplicate, takes it off the list, and points its own duplicates to the kept bug. No other bug changes. The kept bug keeps its report, reporter, order on the list and fixer. Unless it comes back or reopens, it keeps its stage, date and revision.
- A merge is accepted exactly when a triager sends it with both bugs' latest revisions, they're different bugs, neither is merged, the duplicate isn't fixed, and a listed one is going into a listed one.

Reports:
- A report is saved as it was sent, as a new bug. If it's within the lengths allowed, it's accepted exactly when its title has a character that shows.
- A correction saves the report that was sent, raises that bug's revision by one, and adds a line with the old words. It changes nothing else about any bug, and nothing at all if the words are the same.
- A correction is accepted exactly when the person may make it, the bug isn't merged, the report hasn't changed meanwhile, and any new title has a character that shows.

## What's only checked as it runs
- Before each save, that whoever acts on a bug has a name on the team. The proofs don't see Stet's own table of accounts, so this is what would stop an account that a later feature opened with no name.
- Before each save, that no invitation with a known sender is still open once that sender is disabled or demoted. That's about the table of accounts too.
- When a new release starts on saved data, that the list fits and has just the listed bugs, that no archived bug is due back, and that each merged bug leads to an unmerged one. That those checks miss nothing is only tested. The other rules aren't applied to older rows, so two names that were already alike stay so.

## What's only tested
`stet test --scripts` runs these. Nothing about the page is proved.

- What each screen shows, including the order of hearings, the history, the news, search, look-alikes and the links between merged bugs. That the dialogs' buttons are in view, at 1280 and 390 by 800.
- That the page sends the bug, rank and reason that the triager chose, and stops them if the newcomer or the bug that they've named changes meanwhile. That work on other bugs doesn't stop them, and that a sighting carries the revision that was on the screen.
- That the Admit dialog's Rank shows the rank that's sent, however the list changes while it's open.
- That no character that Chromium draws as nothing, with this machine's fonts, passes as a title or a reason, or sets a name apart from a teammate's. That leaves out the planes of rare ideographs and of private use, and is skipped without Chromium.
- That a name may have any form of emoji, and that people and bugs that an earlier release saved with a blank character still work.
- That the page reads a sighting's time in the person's time zone, shows it in the reader's, and keeps it and the note through a refusal. The words of those refusals.
- That the page merges the two bugs that its dialog shows, and that a note outlasts a merge.
- That a good name or invitation is accepted, and that someone who has accepted stays when their sender goes. Who may give roles or disable whom, that such a request is accepted, and that a disabled person is shut out.
- That one email address gets one account. Nothing can tell that two invited addresses are one person's.
- That a withdrawn invitation's link is refused, and stays so.
- People acting at once, such as an admin being removed while their link is used. Also lost replies, crashes and restarts.
- That a visitor learns nothing about any bug, and a member learns nobody's email address. The whole team may see every bug, so no table is private.
- That the built server answers every query with 5,500 of the longest reports, in 256 MB of memory, and merges nearly all of them into one. At that size it also saves every kind of change, including a lower number of people needed. A search reads every bug, so this suits thousands of them, and not millions.

## Known limits
- **A sighting that's dated before a fix leaves the bug fixed,** and isn't in the news. If the bug is still there, someone has to add a later one.
- **A merge takes a sighting with no time given to be made when the server saved it.** So one that was still on its way when the kept bug was archived or fixed can count for that bug, or reopen it.
- **A typed time means the start of its minute,** and the first of two that the clocks repeat. So a sighting just after a displacement or a fix can be taken to be before it. The person is told, and can add another.
- **The server's clock is trusted, even if it's set back.** A merge can then count sightings from before a displacement, and a later time that's given can be taken to be before it.
- **An invitation with no known sender stays until someone withdraws it,** as the end of this file says.
- **It's for admins to see that one person doesn't get two accounts.** Someone who is invited at two addresses counts twice.
- **An emoji in a name may have only these hidden characters:** U+FE0F straight after an emoji character or inside a keycap, U+200D between two emoji characters, and the codes in the flags of England, Scotland and Wales. The rule doesn't ask whether two joined emoji make one picture. Names are compared without those characters, so the three flags pass for each other and for 🏴. Any other is refused as invisible, including U+FE0E, and so is an emoji that's newer than Unicode 17.

## Where things are
Start with src/bug.stet and src/short_list.stet, which are the two ideas. src/state.stet has what's saved, src/rules.stet what every change has to keep true, and src/access.stet who may do what. src/triage.stet has the claims about a displacement, and src/merging.stet those about a merge. Most other files in src/ export what the screens in site/src/ call.

The page uses Stet's look, sortable, data_table, combobox, dialog, menus, toasts, tooltips, relative_time, avatar and icons. It leaves out these where they might have fitted:
- combobox, except for finding the bug to keep in a merge, since a new report's look-alikes are links to read, and not values for the title, and a triager should see the whole list when choosing a bug to displace.
- tabs, since each section is a screen with its own address.
- shortcuts, since there are few commands, and each is about one bug.

## Putting it online
Stet's pages are experimental, and `stet doc KNOWN.pages` lists their known bugs.

For a hosting service, run `stet release --verify --target x86_64-linux-gnu` and then `stet deploy docker`, which adds a Dockerfile and out/backup. Ship everything in out/, and give it these settings. `stet doc DEPLOY BACKUPS` has the rest.
- HOST=0.0.0.0 serves other machines, and PORT is 8080 by default. HOSTS lists the names that people call it by, separated by commas, such as notes.example.com or a router's nas.lan or nas.fritz.box. The server refuses any other, apart from an address or a local name such as localhost.
- STET_BEHIND_PROXY=https says that a proxy in front of it handles TLS. With no proxy, as on a local network, set it to `none`. Passwords and cookies then travel unencrypted.
- DATA is the folder that it saves in, which has to be on a disk that lasts. After the first start, set DATA_THERE=1, so that it won't start empty if that disk is missing. Back it up with `out/backup --from FOLDER --to NEW_FOLDER`, and never with cp.
- ADMIN_EMAIL and ADMIN_PASSWORD add an admin. Use an address that's yours, since its mail can reset the password. If no admin can sign in, a new address adds another.
- SMTP is the mail relay's HOST:PORT, and SMTP_LOGIN is user:password@HOST if it needs a login. MAIL_FROM is the sender's address, and SITE_URL is where a mail's links lead.

### When the server is full
There's no quota, nothing is deleted, and every bug is held in memory. STET_MEMORY, as in 512M, sets the limit, which is otherwise the container's or the machine's. A script can fill 256 MB in seconds, with about 8,000 of the longest reports. What follows was tried by hand, and has no test.

At about three quarters of the limit, the server refuses changes with "This site has no room to save that." It saves no part of them. A member who is flooding it is refused first. Once it's quite full, it refuses everyone's reports, sightings, decisions and invitations, requests for a password link, and members' sign-ins. Those who are signed in can still read, and an admin can still sign in and disable someone.

To recover from a flood:
1. Open one of the flood's bugs, whose history names who wrote it, and disable that person on Team.
2. Have the server restarted with more memory, raising STET_MEMORY if it's set. A restart alone doesn't make room, and nor does archiving.
3. If step 1 was refused, do it now. A full server may have no room to withdraw an admin's invitations if there are very many, and that admin then stays enabled. With 256 MB, it withdrew 300, and refused 3,000.
4. Have a triager archive the flood's reports, one at a time, which takes them off the board. They still take memory. Only restoring a backup from before the flood removes them, and that loses everything saved since, including who was disabled.

### Merges and earlier releases
Bugs that an earlier release saved merge like any others, with no conversion. After the first merge, a release from before merging won't start on the data, and going back takes a backup. Both were tried by hand, and have no test.

### Sightings' times and earlier releases
Sightings that an earlier release saved have no time given, and read as they did. Once anyone has given a time, an earlier release won't start on the data, and going back takes a backup. Both were tried by hand, and have no test.

### Invitations from earlier releases
An invitation that was saved before the app recorded senders has no known sender, so it stays when any admin is disabled or demoted. A triager may have sent it. After upgrading, look over those marked "invited" on Team, and withdraw each one, or send it again to make it yours.

While an invitation with a known sender is open, a release from before then won't start on the data. `stet doc STORE-MIGRATIONS.back` says how to go back.
