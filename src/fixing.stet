// Working on a listed bug, and finishing it.
import calls { Seen }
import server/backend { Tx }
import ./access
import ./bug { Version }
import ./effects { changes_only, standing_as_seen, standing_of }
import ./history
import ./roles { Role }
import ./short_list { without }
import ./state { State }

export mutation take_on(edit db: State, edit tx: Tx, seen: Seen<Version>) {
  spec named = seen.value.number
  claim succeeds == (standing_as_seen(old db, seen.value) is some(:listed(none)))
  claim if succeeds { standing_of(db, named) == some(:listed(tx.user_id)) }
  claim changes_only(old db, db, [named]) and db.list.ranked == (old db).list.ranked

  number = seen.value.number
  var bug = access.bug_to_decide(db, tx, seen, :take_on)
  bug.set_fixer(tx.user_id)
  db.bugs.put(number, bug)
  history.record(edit db, tx, number, :taken_on)
}

export mutation release(edit db: State, edit tx: Tx, seen: Seen<Version>) {
  spec named = seen.value.number
  claim succeeds
    == (standing_as_seen(old db, seen.value) is some(:listed(some(fixer_id)))
      and (fixer_id == tx.user_id or tx.role >= Role.triager.rank()))
  claim if succeeds { standing_of(db, named) is some(:listed(none)) }
  claim changes_only(old db, db, [named]) and db.list.ranked == (old db).list.ranked

  number = seen.value.number
  var bug = access.bug_to_decide(db, tx, seen, :release)
  bug.set_fixer(none)
  db.bugs.put(number, bug)
  history.record(edit db, tx, number, :released)
}

// A triager may also say this of a waiting bug, such as one that was reopened by mistake.
export mutation mark_fixed(edit db: State, edit tx: Tx, seen: Seen<Version>) {
  spec named = seen.value.number
  claim succeeds == match standing_as_seen(old db, seen.value) {
    none | some(:archived(_) | :fixed | :merged) => false
    some(:listed(fixer_id)) if fixer_id == tx.user_id => true
    else => tx.role >= Role.triager.rank()
  }

  claim if succeeds { standing_of(db, named) is some(:fixed) }
  claim if succeeds { db.list.ranked == without((old db).list.ranked, named) }
  claim changes_only(old db, db, [named])

  number = seen.value.number
  var bug = access.bug_to_decide(db, tx, seen, :mark_fixed)
  db.list.remove(number)
  bug.move_to(:fixed, tx.now)
  db.bugs.put(number, bug)
  history.record(edit db, tx, number, :fixed)
}
