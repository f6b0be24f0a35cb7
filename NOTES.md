# Notes

## Open questions
There are none.

### Decided
The brief is silent on these, and the owner has settled them.

- **May a member take a bug off the list?** Yes, by taking it on and marking it fixed. Their word is enough, since it's in the news under their name.
- **How much may one person write?** There's no quota, since everyone is invited and named. README.md says what a full server refuses, and how an admin recovers from a flood.
- **May lowering the number of people be refused?** Yes, when thousands of very long reports would return at once.
- **May a triager take a bug straight out of the archive?** No, or sightings wouldn't decide anything. So a bug that's displaced by mistake stays there until enough people see it. Anyone can still report it afresh, and is only shown the look-alike.
- **Who is on the team?** Only people who have been invited. If anyone could join, one person could open three accounts and bring back any bug.
- **What happens to a bug that loses its hearing?** A triager archives it with a reason. That counts as a displacement, so its count starts again from nobody.
- **When is a sighting "made"?** At the time that the person gives, or if they give none, when they press the button. If the bug is archived or fixed before their screen shows that, or while the sighting is on its way, it's refused, and they may add it again.
- **Does a sighting that's dated before a bug's fix reopen it?** No. It's saved and totaled, and the bug stays fixed.
- **When does a merge take a sighting with no time given to be made?** When the server saved it.
- **What does a typed time mean?** The start of its minute, and the first of two that the clocks repeat. Whoever isn't counted is told, and can add another sighting.
- **What if the server's clock is set back?** It's still trusted.
- **What becomes of an invitation with no known sender?** It stays until someone withdraws it.
- **What stops one person from getting two accounts?** That's for the admins to see to.
- **How alike may two names be?** Those under "Other rules" are refused. A teammate's name is still accepted with "rn" for "m", an added full stop, or a look-alike from a third alphabet such as Armenian. The comparison isn't to be sharpened further. Names that were saved earlier stay as they are.
- **How many places, and how many people are enough?** Seven places and three people, until an admin changes them.

## Rules that always hold

### Who may do what
- A visitor who hasn't signed in sees no bug and changes nothing.
- A **member** sees every bug and its history. They report bugs, add sightings, and correct their own reports while those wait for their first hearing. They can take on a listed bug, and mark that one fixed.
- A **triager** also admits, ranks, archives and merges bugs, corrects the report of any that isn't merged, and marks any listed or waiting bug fixed. They disable and enable members, and withdraw members' invitations. Members don't see email addresses.
- An **admin** also sends and resends invitations, gives out roles, and sets the number of places and the number of people needed.
- Only an admin, or the server's settings, adds anyone to the team. Nobody joins without an invitation, apart from an admin whom the settings add.
- Nobody joins by an invitation whose sender has since been disabled or demoted, even if the two happen at once.
- After a triager's first decision about a bug, only a triager changes its report. That includes a bug that's back for another hearing, and one that has had a duplicate merged into it.
- Nobody acts in someone else's name, or gets a name that passes for a teammate's, even by means of a character that doesn't show.

### The list
- The list never has more bugs than places, even when two triagers admit bugs at once.
- No bug is on the list twice, and a bug is shown as listed exactly when it's on the list.
- To admit a bug to a full list, a triager names the one that it displaces, and says why.
- A bug is admitted at the rank that its dialog shows, by number. If the list gets too short for that while the request is on its way, it goes last.
- A bug leaves the list only by being fixed, by going to the archive with a reason, or by being merged into another listed bug.

### A sighting's time
- A sighting's time is saved as it was given, and never changes.
- No sighting is dated later than when it was added.
- A time that's given may be up to 90 days back, by the server's clock, even if the bug hadn't been reported yet.

### The archive
- Only sightings made after a bug's latest displacement count toward another hearing.
- Each person counts once, however often they report it.
- A bug comes back for another hearing as soon as enough people have seen it. The only other way out of the archive is to be merged into another bug.

### Fixed bugs
- A sighting of a fixed bug reopens it for a hearing at once, unless it's dated no later than its latest fix. So does a merge that brings it a sighting made after that fix. Nothing else does.

### Merges
- A waiting, listed or archived bug can be merged into any other that isn't merged, but a listed one only into a listed one.
- A merge loses no sighting and doubles none: the totals of sightings of all unmerged bugs add up to the same as before.
- A merge never makes a sighting newer, or counts a person twice toward a hearing. The duplicate's sightings, including its report and those from earlier merges, keep their people and their times.
- An archived bug counts those that were made after its own latest displacement. One with the very same time as a displacement or a fix isn't after it.
- The kept bug keeps its report, its reporter, its order on the list and whoever took it on. Unless it comes back or reopens, it keeps its stage, date and revision too.
- A merged bug stays merged, and always leads to one unmerged bug, even when triagers merge at once. Nobody corrects it, decides about it or adds a sighting to it.

### The record
- No bug is deleted, and nothing in a bug's history is changed or removed.
- A new title or reason has at least one character that shows. Names, titles and reasons that an earlier release saved stay as they are, and their people and bugs go on working.
- Each report, correction, change of stage and change of who has taken a bug on adds a line to its history, which says what happened and when. A merge adds one to both bugs' histories, and each names the other bug.
- A bug's `revision` goes up exactly when its report, its stage or who has taken it on changes.
- A bug's date is when it reached its present stage. Its totals of sightings and people take in each sighting and each duplicate's totals, and nothing else changes them.
- A report, a correction and both limits are saved as sent. A correction changes the named bug's report and revision, adds its line of history, and changes nothing else.

## Other rules
- A new report waits for a hearing. So does a bug that comes back: it gets no place by itself.
- Blocking bugs are heard first. Among those, and among the rest, bugs that have come back go first. Then come those that the most people have seen, and then the oldest.
- Reporting a bug counts as its first sighting.
- The sighting form on a bug's page takes an optional date and time, to the minute, in the person's own time zone. "Seen it" and a new report take none. A refusal leaves the note and the time in the form, and adding the sighting clears both.
- A time that's typed means the start of its minute, so one in the very minute of a displacement or a fix isn't after it. Where the clocks change, a time that they repeat is taken the first time, and one that they skip moves forward.
- A sighting that's dated no later than an archived bug's displacement, or a fixed bug's fix, goes into its totals and its history, and does nothing else. The person is told so, and so is whoever reads its line.
- A sighting's line of history is placed and dated by when it was added. It also shows any time that was given, in the reader's time zone, and so does its line in the news.
- Everyone's sighting counts toward another hearing, including the reporter's and that of the triager who displaced the bug. It still counts if their account is disabled later.
- A sighting of an archived or fixed bug is refused if the bug has been edited or moved to another stage since the person's screen showed it. Their note stays.
- Nothing is displaced while a place is free. A triager can still archive a listed bug without admitting another.
- A decision is refused if the bug has been edited, moved to another stage or taken on since the person saw it. A new sighting doesn't stop a decision. A merge is a decision about both bugs.
- If a triager decides about a bug while its reporter is correcting it, the form stays open with what they typed, and saving it is refused.
- The board shows the first twelve waiting bugs, and also the one that its triager last began to decide about.
- If the bug that a triager has chosen to displace, or to keep in a merge, changes in one of those ways, they're told, and have to choose again.
- The Admit dialog's Rank always shows the rank that the bug will get. A chosen rank goes by number, even if another bug has it by then, and shows as the end while it falls at or past the end. "At the end" follows the end until Admit is pressed.
- The Admit dialog never shows a rank beyond the places.
- A merged bug's page links to the bug that now has its sightings, and that one's page links to all its duplicates. A merged bug still shows the totals that it had, and its sightings' notes stay in its own history.
- A merged bug is in All bugs, but not on the board or in Archive. Where its title is a look-alike, the kept bug is offered instead, once.
- A sighting of a merged bug is refused, and the person is told where to add it. Their note stays.
- A merge goes by the time that was given for each sighting, or else the time at which the server saved it. So a duplicate's sighting with no time given that was still on its way when the kept bug was archived or fixed is taken to be after that.
- The merge dialog offers up to eight bugs whose number or title fits what's typed. One asked for by number comes first, then the duplicate's look-alikes, and then the newest. A merged bug's number finds its kept bug.
- The news tells each merge once, as the kept bug's line, which says whether it came back or reopened.
- An archived bug tells each person whether they've been counted for it.
- Where the hearings are below the list, as on a phone, the top of the board says how many wait, and links to them. There's no link when none wait.
- One person at a time takes on a listed bug. They or a triager can unassign it.
- The list has 1 to 20 places, and can't be given fewer than it has bugs.
- The number of people needed is 1 to 20. Lowering it brings back every archived bug that then has enough. That's one change, so it's refused if thousands of very long reports would come back at once, but not for the size of those that stay where they are. Raising it sends none back to the archive.
- Spaces, and control, formatting, private-use and unassigned characters, don't count as showing. Nor do those that are meant to be blank, such as U+2800 and U+FFFC. Beside a character that shows, a title or a reason may have them.
- A search goes by its first 2,000 bytes.
- People can change their own name. Neither that nor an invitation may use a name that has an invisible character, or that passes for a teammate's. Names pass for each other if they differ only in case, spacing, a letter's style (such as full-width), a Cyrillic or Greek letter that looks Latin, or the dot on an i. So do those that swap I, l and 1, or O and 0. Accents count as a difference.
- A character that doesn't count as showing makes no difference when names are compared, even in a name that an earlier release saved. A blank or unassigned one is refused in a name as invisible. A private-use one isn't, since some fonts draw it.
- An emoji in a name is accepted as a keyboard types it, and saved as sent. The hidden characters that belong to it aren't refused as invisible, and make no difference when names are compared. README.md says which those are.
- Where an earlier release saved two names that pass for each other, a person can save theirs unchanged, or be invited under it again, unless it has an invisible character.
- An invitation belongs to whoever sent it last. Changing the invited person's role, or their asking for a new link, isn't sending it.
- Disabling or demoting an admin withdraws each invitation of theirs that hasn't been accepted, in that same change, even if it has expired or been disabled. Its name and address are then free, and restoring the admin doesn't revive it. People who had accepted stay.
- A name stays taken while its owner is invited or disabled. If "Admin" is taken, the next admin whom the settings add is "Admin 2".
