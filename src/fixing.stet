// Working on a listed bug, and finishing it.
import calls { Seen }
import server/backend { Tx }
import ./access
import ./bug { Version }
import ./history
import ./state { State }

export mutation take_on(edit db: State, edit tx: Tx, seen: Seen<Version>) {
  number = seen.value.number
  var bug = access.bug_to_decide(db, tx, seen, :take_on)
  bug.set_fixer(tx.user_id)
  db.bugs.put(number, bug)
  history.record(edit db, tx, number, :taken_on)
}

export mutation release(edit db: State, edit tx: Tx, seen: Seen<Version>) {
  number = seen.value.number
  var bug = access.bug_to_decide(db, tx, seen, :release)
  bug.set_fixer(none)
  db.bugs.put(number, bug)
  history.record(edit db, tx, number, :released)
}

// A triager may also say this of a waiting bug, such as one that was reopened by mistake.
export mutation mark_fixed(edit db: State, edit tx: Tx, seen: Seen<Version>) {
  number = seen.value.number
  var bug = access.bug_to_decide(db, tx, seen, :mark_fixed)
  db.list.remove(number)
  bug.move_to(:fixed, tx.now)
  db.bugs.put(number, bug)
  history.record(edit db, tx, number, :fixed)
}
