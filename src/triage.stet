// What a triager decides. Each mutation is one transaction, so of two triagers who act at once, the
// second finds the list as the first left it.
import calls { Seen }
import server/backend { Tx }
import ./access
import ./bug { Bug, BugNumber, Cause, Reason, Version }
import ./history
import ./state { State }

// The bug that gives up its place, and why.
pub data Displacement { loser: Version, reason: Reason }

export mutation admit(
  edit db: State,
  edit tx: Tx,
  seen: Seen<Version>,
  rank: Int,
  displacement: Displacement?,
) {
  number = seen.value.number
  var bug = access.bug_to_decide(db, tx, seen, :admit)
  db.list.admit(number, rank, displacement.map(it => it.loser.number))
  bug.move_to(:listed(none), tx.now)
  db.bugs.put(number, bug)
  history.record(edit db, tx, number, :admitted(displacement.map(it => it.loser.number)))

  if displacement is some(Displacement { loser, reason }) {
    displaced = access.bug_to_decide(db, tx, Seen.of(loser), :archive)
    put_in_archive(edit db, tx, loser.number, displaced, :displaced(number), reason)
  }
}

// Turns down a bug that's waiting, or takes one off the list without admitting another.
export mutation archive(edit db: State, edit tx: Tx, seen: Seen<Version>, reason: Reason) {
  number = seen.value.number
  bug = access.bug_to_decide(db, tx, seen, :archive)
  cause: Cause = if bug.is_waiting() { :turned_down } else { :dropped }
  db.list.remove(number)
  put_in_archive(edit db, tx, number, bug, cause, reason)
}

fn put_in_archive(
  edit db: State,
  tx: Tx,
  number: BugNumber,
  take bug: Bug,
  cause: Cause,
  reason: Reason,
) {
  bug.archive(cause, reason, tx.now)
  db.bugs.put(number, bug)
  history.record(edit db, tx, number, :archived(cause, reason))
}

// Moves a listed bug to just above another, or to the end.
export mutation move(edit db: State, edit tx: Tx, number: BugNumber, above: BugNumber?) {
  access.check_may_rank(tx)
  db.list.move(number, above)
}
