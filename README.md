# The Short Bug List

This is a web app for a team that has more bugs than it will ever fix. Anyone on the team can report a bug, or add a sighting to say that they've run into it too. Triagers keep a short ranked list of the bugs that the team will really fix. When that list is full, a triager can admit a bug only by naming the one that it displaces. The displaced bug rests in the archive with the reason, and comes back for another hearing once enough different people have run into it again.

## Try it
Start the server from this folder. It adds you as an admin, which makes you a triager too, and saves everything in data/.

    ADMIN_EMAIL=you@example.com ADMIN_PASSWORD=a-long-password stet run

1. Open http://127.0.0.1:8080, and sign in with that address and password.
2. The list starts with seven places, and it takes three people to bring a bug back. To keep this short, open **Limits**, set the places to 1 and the people to 2, and press **Save**.
3. Press **Report a bug**, type "Export crashes", and press **Report this bug**. Press **Admit**, and then **Admit** in the dialog. The list is now full.
4. Report "Search is slow" in the same way, and press **Admit**. Choose "Export crashes" as the bug that has to go, type a reason, and press **Admit, and displace #1**.
5. Open **Archive**, where "Export crashes" has your reason and a count of "0 of 2". Press **Seen it**, and the count is "1 of 2". It stays there if you press again, since each person counts once.
6. Nobody joins without an invitation, so open **Team**, and invite Bo at bo@example.com. Until you set up mail, the server prints Bo's link in your terminal.
7. Open that link in a private window, choose a password such as "another-long-password", and sign in as Bo. Open **Archive**, and press **Seen it**.
8. Open **Board**. "Export crashes" is waiting for a hearing again, marked "Back from the archive".

NOTES.md has the rest of the rules, including those for fixing bugs and merging duplicates.

## What's proved
`stet prove` proves these rules of the server, if it starts from no data. The proofs trust the server's clock, and Stet's store, which makes changes one at a time. They leave out a request that panics or runs out of memory, which saves nothing.

The brief's rules come first:
- **The list never has more bugs than places,** even when two triagers admit bugs at once.
- **A bug gets onto a full list only by displacing the one that the triager names.** That one goes to the archive with their reason.
- **Only sightings made since a bug was last archived count toward another hearing.** A sighting of that bug which was sent before then isn't counted, however late it arrives. A merged duplicate's sightings go by their saved times, as "Known limits" explains.
- **Each account counts once,** however many sightings it adds.
- **A bug comes back as soon as enough people are counted.** It leaves the archive no sooner, unless it's merged.

These are proved too:
- Only a triager admits, ranks, archives or merges a bug, and only an admin sets the limits or invites someone. Every request to join uninvited is refused.
- A decision about a bug is accepted exactly when the person may make it, the bug's stage and the list allow it, any reason can be seen, and the bug hasn't been edited, moved to another stage, taken on or unassigned since they saw it.
- Reports, sightings, reasons and limits are saved as they were sent.
- A fixed bug reopens exactly when it gets a sighting from after its fix.
- A merge loses no sighting and doubles none, and a merged bug always leads to an unmerged one.
- No bug is deleted. Its history is only added to, and only under the caller's own account.
- A new title or reason has a character that shows, and a new name neither hides a character nor passes for a teammate's. Which characters show, and which names are alike, is only tested.

## What's only tested
`stet test --scripts` runs the tests, which need Node 22.15 or later, Python 3 and Chromium. Only tests show the following:
- Each screen shows what it should, including the order of hearings, the news, search and look-alikes, and each dialog sends what was chosen. Nothing about the page is proved.
- People can sign in, one address gets one account, and only the right people can give a role or disable someone.
- A visitor learns nothing about any bug, and a member learns nobody's email address.
- A change is saved whole and once, despite lost replies, crashes and restarts.
- The built server answers every query and saves every kind of change with 5,500 of the longest reports, in 256 MB of memory.

Two rules about accounts aren't proved, but are checked before each save. Whoever acts on a bug is on the team, and no invitation with a known sender stays open once that sender is disabled or demoted. When a new release starts on saved data, it checks the list, the archive's counts and the merges, but applies no other rule to older rows.

## Known limits
- **A sighting that's dated before a fix leaves the bug fixed,** and isn't in the news. If the bug is still there, someone has to add a later one.
- **A merge takes a sighting with no time given to be made when the server saved it.** So one that was still on its way when the kept bug was archived or fixed can count for that bug, or reopen it.
- **A typed time means the start of its minute,** and the first of two that the clocks repeat. So a sighting just after a displacement or a fix can be taken to be before it. The person is told, and can add another. A time that the clocks skip moves forward.
- **The server's clock is trusted, even if it's set back.** A merge can then count sightings from before a displacement, and a later time that's given can be taken to be before it.
- **An invitation with no known sender stays until someone withdraws it,** as "Earlier releases" explains.
- **It suits thousands of bugs, and not millions,** since a search reads them all. Lowering the number of people needed is refused if thousands of very long reports would come back at once.
- **It's for admins to see that one person doesn't get two accounts.** Someone who is invited at two addresses counts twice.
- **An emoji in a name may have only these hidden characters:** U+FE0F straight after an emoji character or inside a keycap, U+200D between two emoji characters, and the codes in the flags of England, Scotland and Wales. The rule doesn't ask whether two joined emoji make one picture. Names are compared without those characters, so the three flags pass for each other and for 🏴. Any other is refused as invisible, including U+FE0E, and so is an emoji that's newer than Unicode 17.

## Where things are
Start with src/bug.stet and src/short_list.stet, which are the two ideas. src/state.stet has what's saved, src/rules.stet what every change has to keep true, and src/access.stet who may do what. Most other files in src/ export what the screens in site/src/ call. AGENTS.md says how to change them.

The page uses Stet's look, sortable, data_table, combobox, dialog, menus, toasts, tooltips, relative_time, avatar and icons. It leaves out these where they might have fitted:
- combobox, except for finding the bug to keep in a merge, since a new report's look-alikes are links to read, and not values for the title, and a triager should see the whole list when choosing a bug to displace.
- tabs, since each section is a screen with its own address.
- shortcuts, since there are few commands, and each is about one bug.

## Putting it online
Stet's pages are experimental, and `stet doc KNOWN.pages` lists their known bugs.

For a hosting service, run `stet release --verify --target x86_64-linux-gnu` and then `stet deploy docker`, which adds a Dockerfile and out/backup. Ship everything in out/, and give it these settings. `stet doc DEPLOY BACKUPS` has the rest.
- HOST=0.0.0.0 serves other machines, and PORT is 8080 by default. HOSTS lists the names that people call it by, separated by commas, such as notes.example.com or a router's nas.lan or nas.fritz.box. The server refuses any other, apart from an address or a local name such as localhost.
- STET_BEHIND_PROXY=https says that a proxy in front of it handles TLS. With no proxy, as on a local network, set it to `none`. Passwords and cookies then travel unencrypted.
- DATA is the folder that it saves in, which has to be on a disk that lasts. After the first start, set DATA_THERE=1, so that it won't start empty if that disk is missing. Back it up with `out/backup --from FOLDER --to NEW_FOLDER`, and never with cp.
- ADMIN_EMAIL and ADMIN_PASSWORD add an admin. Use an address that's yours, since its mail can reset the password. If no admin can sign in, a new address adds another.
- SMTP is the mail relay's HOST:PORT, and SMTP_LOGIN is user:password@HOST if it needs a login. MAIL_FROM is the sender's address, and SITE_URL is where a mail's links lead.

### When the server is full
There's no quota, nothing is deleted, and every bug is held in memory. STET_MEMORY, as in 512M, sets the limit, which is otherwise the container's or the machine's. A script can fill 256 MB in seconds, with about 8,000 of the longest reports. What follows was tried by hand, and has no test.

At about three quarters of the limit, the server refuses changes with "This site has no room to save that." It saves no part of them. A member who is flooding it is refused first. Once it's quite full, it refuses everyone's reports, sightings, decisions and invitations, requests for a password link, and members' sign-ins. Those who are signed in can still read, and an admin can still sign in and disable someone.

To recover from a flood:
1. Open one of the flood's bugs, whose history names who wrote it, and disable that person on Team.
2. Have the server restarted with more memory, raising STET_MEMORY if it's set. A restart alone doesn't make room, and nor does archiving.
3. If step 1 was refused, do it now. A full server may have no room to withdraw an admin's invitations if there are very many, and that admin then stays enabled. With 256 MB, it withdrew 300, and refused 3,000.
4. Have a triager archive the flood's reports, one at a time, which takes them off the board. They still take memory. Only restoring a backup from before the flood removes them, and that loses everything saved since, including who was disabled.

### Earlier releases
What an earlier release saved opens with no conversion. Sightings from before times could be given have none, and invitations from before senders were recorded have no known sender. Such an invitation may have come from a triager, and stays when any admin is disabled or demoted. So after upgrading, look over those marked "invited" on Team, and withdraw each one, or send it again to make it yours.

An earlier release won't start on data that has something newer than it knows: a merge, a sighting with a time given, or an open invitation with a known sender. After a merge or a given time, going back takes a backup, and `stet doc STORE-MIGRATIONS.back` has the rest. Upgrading and going back were tried by hand for merges and times, and have no test.
