// Merging a duplicate into the bug that's kept. It's one transaction, so of two triagers who merge
// at once, the second finds both bugs as the first left them.
import calls { Seen }
import server/backend { Tx }
import ./access
import ./bug { MergeOutcome, Version }
import ./duplicates
import ./history
import ./state { State }

export mutation merge(
  edit db: State,
  edit tx: Tx,
  seen: Seen<Version>,
  into: Version,
) -> MergeOutcome {
  number = seen.value.number
  var duplicate = access.bug_to_decide(db, tx, seen, :merge)
  if into.number == number { fail calls.invalid("A bug can't be merged into itself.") }
  var kept = access.bug_to_decide(db, tx, Seen.of(into), :keep)
  if duplicate.standing is :listed(_) and kept.standing is not :listed(_) {
    fail calls.invalid("A listed bug can only be merged into another listed bug.")
  }

  witnesses = duplicates.witnesses_after(db, number, kept.since)
  outcome = kept.take_in(duplicate, witnesses, db.quorum, tx.now)
  db.bugs.put(into.number, kept)
  history.record(edit db, tx, into.number, :took_in(number, outcome))

  duplicate.move_to(:merged, tx.now)
  db.bugs.put(number, duplicate)
  db.list.remove(number)
  duplicates.hand_over(edit db, number, into.number)
  history.record(edit db, tx, number, :merged(into.number))
  outcome
}
