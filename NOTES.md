# Notes

## Rules that always hold

### Who may do what
- A visitor who hasn't signed in sees no bug and changes nothing. Someone who is disabled is shut out.
- A **member** sees every bug and its history, but no email addresses. They report bugs, add sightings, and correct their own reports until a triager first decides about the bug or merges a duplicate into it. They can take on a listed bug, and mark that one fixed. Their word is enough, since it's in the news under their name.
- A **triager** also admits, ranks, archives and merges bugs, corrects the report of any that isn't merged, and marks any listed or waiting bug fixed. They disable and enable members, and withdraw members' invitations.
- An **admin** also sends and resends invitations, gives out roles, and sets the number of places and the number of people needed. They can demote or disable anyone but themselves.
- Nobody joins without an admin's invitation, apart from an admin whom the settings add. Otherwise one person could open three accounts and bring back any bug. One address gets one account.
- An invitation belongs to whoever sent it last. Changing the invited person's role, or their asking for a new link, isn't sending it. Nobody joins by one whose sender has since been disabled or demoted, even if the two happen at once. That same change withdraws it for good, even if it has expired or been disabled, and frees its name and address. People who had accepted stay.
- Nobody acts in someone else's name, or gets a name that passes for a teammate's, even by means of a character that doesn't show.

### The list
- The list never has more bugs than places, even when two triagers admit bugs at once.
- No bug is on the list twice, and a bug is shown as listed exactly when it's on the list.
- To admit a bug to a full list, a triager names the one that it displaces, and says why. Nothing is displaced while a place is free.
- A bug is admitted at the rank that its dialog shows, by number. If the list gets too short for that while the request is on its way, it goes last. A bug that's moved lands where it was put, and no change to the list reorders the others.
- A bug leaves the list only by being fixed, by going to the archive with a reason, or by being merged into another listed bug.

### A sighting's time
- A sighting is made at the time that the person gives, or if they give none, when they press the button. A merge can't know when that was, so it goes by the time given, or else by when the server saved the sighting. One with the very same time as a displacement or a fix isn't after it.
- A time that's given is no later than when the sighting is added, and up to 90 days back by the server's clock, even if the bug hadn't been reported yet. It's saved as it was given, and never changes.

### The archive
- Only sightings made after a bug's latest displacement count toward another hearing. A triager can also archive a listed bug without admitting another, or one that loses its hearing. Each takes a reason and counts as a displacement, so the count starts again from nobody.
- Each person counts once, however often they report it. That includes the reporter, the triager who displaced the bug, and someone whose account is disabled later.
- A bug comes back for another hearing as soon as enough people have seen it. The only other way out of the archive is to be merged into another bug. A triager can't take one out, even if it was displaced by mistake, or sightings wouldn't decide anything.

### Fixed bugs
- A sighting made after a bug's latest fix reopens it for a hearing at once, whether it's added to that bug or comes by a merge. Nothing else does.

### Merges
- A waiting, listed or archived bug can be merged into any other that isn't merged, but a listed one only into a listed one.
- A merge loses no sighting and doubles none: the totals of sightings of all unmerged bugs add up to the same as before.
- The duplicate's sightings, including its report and those from earlier merges, keep their people and their times. So an archived bug counts just those that were made after its own latest displacement, and nobody twice.
- The kept bug keeps its report, its reporter, its order on the list and whoever took it on. Unless it comes back or reopens, it keeps its stage, date and revision too.
- A merged bug stays merged, and always leads to one unmerged bug, even when triagers merge at once. Nobody corrects it, decides about it or adds a sighting to it.

### The record
- No bug is deleted, and nothing in a bug's history is changed or removed.
- A new title or reason has at least one character that shows. The rules about characters and names apply only to new ones, so people and bugs that an earlier release saved go on working.
- Each report, correction, change of stage and change of who has taken a bug on adds a line to its history, which says what happened and when. A merge adds one to both bugs' histories, and each names the other bug.
- A bug's `revision` goes up exactly when its report, its stage or who has taken it on changes.
- A bug's date is when it reached its present stage. Its totals of sightings and people take in each sighting and each duplicate's totals, and nothing else changes them.
- A report, a correction, a note, a reason, a name and both limits are saved as sent. A correction changes the named bug's report and revision, adds a line of history with the old words, and changes nothing else. One that changes no words saves nothing.

## Other rules

### Reports and hearings
- A new report waits for a hearing, and counts as its bug's first sighting. A bug that comes back waits too, and gets no place by itself.
- Anyone can report an archived bug afresh, and is only shown the look-alike.
- Blocking bugs are heard first. Among those, and among the rest, bugs that have come back go first. Then come those that the most people have seen, and then the oldest.
- The board shows the first twelve waiting bugs, and also the one that its triager last began to decide about.
- Where the hearings are below the list, as on a phone, the top of the board says how many wait, and links to them. There's no link when none wait.
- A correction is refused if the report has changed meanwhile. So is a reporter's, if a triager decides about the bug while they're typing it, and the form stays open with what they typed.
- A search goes by its first 2,000 bytes.

### Sightings
- The sighting form on a bug's page takes an optional date and time, to the minute, in the person's own time zone. "Seen it" and a new report take none. A refusal leaves the note and the time in the form, and adding the sighting clears both.
- A sighting that's dated no later than an archived bug's displacement, or a fixed bug's fix, goes into its totals and its history, and does nothing else. The person is told so, and so is whoever reads its line.
- A sighting's line of history is placed and dated by when it was added. It also shows any time that was given, in the reader's time zone, and so does its line in the news.
- A sighting of an archived or fixed bug is refused if the bug has been edited or moved to another stage since the person's screen showed it, even while the sighting is on its way. They may add it again. One of a waiting or listed bug is never refused for that.
- An archived bug tells each person whether they've been counted for it.

### Decisions
- A decision is refused if the bug has been edited, moved to another stage or taken on since the person saw it. A new sighting doesn't stop a decision. A displacement or a merge is a decision about both bugs.
- If the bug that a triager has chosen to displace, or to keep in a merge, changes in one of those ways, they're told, and have to choose again.
- The Admit dialog's Rank never shows one beyond the places. A chosen rank goes by number, even if another bug has it by then, and shows as the end while it falls at or past the end. "At the end" follows the end until Admit is pressed.
- One person at a time takes on a listed bug. They or a triager can unassign it.

### Merged bugs
- The merge dialog offers up to eight bugs whose number or title fits what's typed. One asked for by number comes first, then the duplicate's look-alikes, and then the newest. A merged bug's number finds its kept bug.
- A merged bug's page links to the bug that now has its sightings, and that one's page links to all its duplicates. A merged bug still shows the totals that it had, and its sightings' notes stay in its own history. Whoever tries to add a sighting to it is told where to add it.
- A merged bug is in All bugs, but not on the board or in Archive. Where its title is a look-alike, the kept bug is offered instead, once.
- The news tells each merge once, as the kept bug's line, which says whether it came back or reopened.

### Limits
- The list has 1 to 20 places, and can't be given fewer than it has bugs.
- The number of people needed is 1 to 20. Lowering it brings back every archived bug that then has enough, in one change, which the size of those that stay can't stop. Raising it sends none back to the archive.
- New limits are refused if someone else has changed them meanwhile.

### Characters and names
- Spaces, and control, formatting, private-use and unassigned characters, don't count as showing. Nor do those that are meant to be blank, such as U+2800 and U+FFFC. Beside a character that shows, a title or a reason may have them.
- People can change their own name. Neither that nor an invitation may use a name that has an invisible character, which includes a blank or unassigned one. A private-use one is accepted, since some fonts draw it. So is an emoji as a keyboard types it, with the hidden characters that README.md lists.
- Names pass for each other if they differ only in case, spacing, a letter's style (such as full-width), a Cyrillic or Greek letter that looks Latin, the dot on an i, or characters that don't count as showing, even in a name that an earlier release saved. So do those that swap I, l and 1, or O and 0.
- Accents set a name apart. So do "rn" for "m", an added full stop, and a look-alike from a third alphabet such as Armenian. The owner doesn't want the comparison made any sharper.
- Where an earlier release saved two names that pass for each other, a person can save theirs unchanged, or be invited under it again, unless it has an invisible character.
- A name stays taken while its owner is invited or disabled. If "Admin" is taken, the next admin whom the settings add is "Admin 2".
