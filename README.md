# The Short Bug List

A bug triage board with a fixed number of places. Anyone on the team reports bugs and adds sightings. Triagers keep a short ranked list of those that the team will really fix, and admit a bug to a full list only by naming the one that it displaces. That one rests in the archive with the reason, until enough different people have run into it again. NOTES.md has the rules, and the questions that the brief left open.

    ADMIN_EMAIL=you@example.com ADMIN_PASSWORD=… stet run --watch

Then sign in at http://127.0.0.1:8081, and invite people from Team. Their mail is printed until you set up a relay. Nobody can join uninvited, so a server that has never had those two settings starts, but has no accounts. Any admin can demote or disable any other. `--watch` and the tests need Node 22.15 or later.

## What's proved
`stet prove` shows these of every change that the server can save, starting from no data. They're also checked before each save. The proofs trust Stet's store, which makes changes one at a time.

- The list never has more bugs than places. It has each listed bug once, and no others.
- A bug leaves the list only by being marked fixed, or by going to the archive with a reason.
- A bug enters the archive with nobody counted. Everyone who then adds a sighting is counted, once for each account, and nobody else is.
- No bug stays in the archive once enough people are counted, and none leaves sooner.
- Only a triager admits, archives or ranks a bug. Only a triager, or whoever took it on, marks it fixed. Only a triager or its reporter corrects it. Only an admin sets the limits.
- No bug is deleted. History is only added to, and only under the caller's own account.

The list's own functions have proofs too. A full list takes a new bug exactly when one of its own is named, and only that one goes. A list with room takes one exactly when none is named. A bug that's moved lands where it was put. That the mutations pass them the right bugs, and save the reason that was typed, is only tested.

## What's only tested
`stet test --scripts` runs these. Nothing about the page is proved.

- What each screen shows, including the order of hearings, the history, search and look-alikes.
- That the server accepts what each person may do, and refuses a decision about a bug that has changed since they saw it.
- People acting at once, lost replies, crashes and restarts.
- That a visitor learns nothing about any bug, and a member learns nobody's email address. The whole team may see every bug, so no table is private.
- The built server with 2,000 long reports. A search reads every bug, so this suits thousands of them, and not millions.

## Where things are
Start with src/bug.stet and src/short_list.stet, which are the two ideas. src/state.stet has what's saved, src/rules.stet what every change has to keep true, and src/access.stet who may do what. Most other files in src/ export what the screens in site/src/ call.

The page uses Stet's look, sortable, data_table, dialog, menus, toasts, tooltips, relative_time, avatar and icons. It leaves out three parts that might have fitted:
- combobox, since look-alikes are links to read, and not values for the title, and a triager should see the whole list when choosing a bug to displace.
- tabs, since each section is a screen with its own address.
- shortcuts, since there are few commands, and each is about one bug.

## Putting it online
Stet's pages are experimental, and `stet doc KNOWN.pages` lists their known bugs.

For a hosting service, run `stet release --verify --target x86_64-linux-gnu` and then `stet deploy docker`, which adds a Dockerfile and out/backup. Ship everything in out/, and give it these settings. `stet doc DEPLOY BACKUPS` has the rest.
- HOST=0.0.0.0 serves other machines, and PORT is 8080 by default. HOSTS lists the names that people call it by, separated by commas, such as notes.example.com or a router's nas.lan or nas.fritz.box. The server refuses any other, apart from an address or a local name such as localhost.
- STET_BEHIND_PROXY=https says that a proxy in front of it handles TLS. With no proxy, as on a local network, set it to `none`. Passwords and cookies then travel unencrypted.
- DATA is the folder that it saves in, which has to be on a disk that lasts. After the first start, set DATA_THERE=1, so that it won't start empty if that disk is missing. Back it up with `out/backup --from FOLDER --to NEW_FOLDER`, and never with cp.
- ADMIN_EMAIL and ADMIN_PASSWORD add an admin. Use an address that's yours, since its mail can reset the password. If no admin can sign in, a new address adds another.
- SMTP is the mail relay's HOST:PORT, and SMTP_LOGIN is user:password@HOST if it needs a login. MAIL_FROM is the sender's address, and SITE_URL is where a mail's links lead.
