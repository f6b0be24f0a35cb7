// Merging a duplicate into the bug that's kept. It's one transaction, so of two triagers who merge
// at once, the second finds both bugs as the first left them.
import calls { Seen }
import server/backend { Tx }
import ./access
import ./bug { Bug, BugNumber, MergeOutcome, Version }
import ./duplicates
import ./effects { added_deed, changes_only, saw_after, standing_as_seen }
import ./history
import ./roles { Role }
import ./short_list { without }
import ./state { State }

export mutation merge(
  edit db: State,
  edit tx: Tx,
  seen: Seen<Version>,
  into: Version,
) -> MergeOutcome {
  spec named = seen.value.number
  claim succeeds
    == (tx.role >= Role.triager.rank()
      and named != into.number
      and match (standing_as_seen(old db, seen.value), standing_as_seen(old db, into)) {
        (none | some(:fixed | :merged), _) | (_, none | some(:merged)) => false
        (some(:listed(_)), other) => other is some(:listed(_))
        else => true
      })

  claim if succeeds {
    (old db).bugs.row(named) is some(was)
      and db.bugs.row(named) is some(now)
      and identical(now, Bug {
        ..was,
        standing: :merged,
        since: tx.now,
        revision: was.revision + 1,
      })
      and added_deed(old db, db, named) == some(:merged(into.number))
      and added_deed(old db, db, into.number) == some(:took_in(named, result))
      and db.list.ranked == without((old db).list.ranked, named)
      and changes_only(old db, db, [named, into.number])
  }

  claim if succeeds {
    (old db).bugs.row(into.number) is some(was)
      and db.bugs.row(into.number) is some(now)
      and (now.report, now.reporter_id) == (was.report, was.reporter_id)
      and follows_later_sightings(old db, named, was, now)
      and (result is :stayed) == (now.standing.stage() == was.standing.stage())
      and (result is not :stayed or (now.since, now.revision) == (was.since, was.revision))
  }

  // The duplicate, and whatever led to it, now lead to the kept bug.
  claim if succeeds {
    every other: BugNumber {
      keeper = (old db).keepers.row(other)
      db.keepers.row(other)
        == (if other == named or keeper == named { some(into.number) } else { keeper })
    }
  }

  // No sighting is lost, and none is doubled.
  claim if succeeds { db.bugs.sum_change((old db).bugs, unmerged_sightings) == 0 }

  number = seen.value.number
  var duplicate = access.bug_to_decide(db, tx, seen, :merge)
  if into.number == number { fail calls.invalid("A bug can't be merged into itself.") }
  var kept = access.bug_to_decide(db, tx, Seen.of(into), :keep)
  if duplicate.standing is :listed(_) and kept.standing is not :listed(_) {
    fail calls.invalid("A listed bug can only be merged into another listed bug.")
  }

  witnesses = duplicates.witnesses_after(db, number, kept.since)
  outcome = kept.take_in(duplicate, witnesses, db.quorum, tx.now)
  db.bugs.put(into.number, kept)
  history.record(edit db, tx, into.number, :took_in(number, outcome))

  duplicate.move_to(:merged, tx.now)
  db.bugs.put(number, duplicate)
  db.list.remove(number)
  duplicates.hand_over(edit db, number, into.number)
  history.record(edit db, tx, number, :merged(into.number))
  outcome
}

// What the duplicate's sightings do to the kept bug's standing. Its date is that of its latest
// displacement or fix.
spec fn follows_later_sightings(before: State, duplicate: BugNumber, was: Bug, now: Bug) -> Bool {
  match (was.standing, now.standing) {
    (:archived(earlier), :archived(stay) | :recalled(stay)) => (stay.cause, stay.reason)
        == (earlier.cause, earlier.reason)
      and (now.standing is :recalled(_)) == (stay.witnesses.size >= before.quorum)
      and every person: Text {
        stay.witnesses.has(person)
          == (earlier.witnesses.has(person) or saw_after(before, duplicate, person, was.since))
      }
    (:fixed, :fixed | :reopened) => (now.standing is :reopened)
      == any person: Text { saw_after(before, duplicate, person, was.since) }
    (from, to) => identical(from, to)
  }
}

spec fn unmerged_sightings(bug: Bug) -> Int {
  if bug.standing is :merged { 0 } else { bug.sightings }
}
