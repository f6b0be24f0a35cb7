// What a triager decides. Each mutation is one transaction, so of two triagers who act at once, the
// second finds the list as the first left it.
import calls { Seen }
import server/backend { Tx }
import ./access
import ./bug { Bug, BugNumber, Cause, Reason, Stay, Version }
import ./effects { added_deed, changes_only, standing_as_seen, standing_of }
import ./history
import ./legible { is_legible }
import ./roles { Role }
import ./rules
import ./short_list { without }
import ./state { State }

// The bug that gives up its place, and why.
pub data Displacement { loser: Version, reason: Reason }

export mutation admit(
  edit db: State,
  edit tx: Tx,
  seen: Seen<Version>,
  rank: Int,
  displacement: Displacement?,
) {
  spec winner = seen.value.number
  spec named = displacement?.loser.number
  spec was = (old db).list
  spec has_room = was.ranked.size < was.places
  spec gets_place = match displacement {
    none => has_room
    some(Displacement { loser, reason }) => not has_room
      and was.has(loser.number)
      and standing_as_seen(old db, loser) is some(:listed(_))
      and is_legible(reason)
  }

  claim if rules.is_valid(old db) {
    succeeds
      == (tx.role >= Role.triager.rank()
        and standing_as_seen(old db, seen.value) is some(:reported | :recalled(_) | :reopened)
        and gets_place)
  }

  claim if succeeds {
    db.list.ranked[min(max(rank, 1), db.list.ranked.size) - 1] == winner
      and without(db.list.ranked, winner) == without(was.ranked, named)
      and standing_of(db, winner) is some(:listed(none))
      and added_deed(old db, db, winner) == some(:admitted(named))
      and changes_only(old db, db, [winner, named else winner])
  }

  // The bug that was named is the one archived, with the reason given and the winner's number.
  claim if succeeds and displacement is some(Displacement { loser, reason }) {
    standing_of(db, loser.number) == some(:archived(Stay { cause: :displaced(winner), reason }))
      and added_deed(old db, db, loser.number) == some(:archived(:displaced(winner), reason))
  }

  number = seen.value.number
  var bug = access.bug_to_decide(db, tx, seen, :admit)
  db.list.admit(number, rank, displacement.map(it => it.loser.number))
  bug.move_to(:listed(none), tx.now)
  db.bugs.put(number, bug)
  history.record(edit db, tx, number, :admitted(displacement.map(it => it.loser.number)))

  if displacement is some(Displacement { loser, reason }) {
    displaced = access.bug_to_decide(db, tx, Seen.of(loser), :archive)
    put_in_archive(edit db, tx, loser.number, displaced, :displaced(number), reason)
  }
}

// Turns down a bug that's waiting, or takes one off the list without admitting another.
export mutation archive(edit db: State, edit tx: Tx, seen: Seen<Version>, reason: Reason) {
  spec named = seen.value.number
  spec was = standing_as_seen(old db, seen.value)
  spec why = if was is some(:listed(_)) { Cause.dropped } else { :turned_down }
  claim succeeds
    == (tx.role >= Role.triager.rank()
      and was is some(:reported | :recalled(_) | :reopened | :listed(_))
      and is_legible(reason))
  claim if succeeds {
    standing_of(db, named) == some(:archived(Stay { cause: why, reason }))
      and db.list.ranked == without((old db).list.ranked, named)
      and changes_only(old db, db, [named])
  }

  number = seen.value.number
  bug = access.bug_to_decide(db, tx, seen, :archive)
  cause: Cause = if bug.is_waiting() { :turned_down } else { :dropped }
  db.list.remove(number)
  put_in_archive(edit db, tx, number, bug, cause, reason)
}

fn put_in_archive(
  edit db: State,
  tx: Tx,
  number: BugNumber,
  take bug: Bug,
  cause: Cause,
  reason: Reason,
) {
  if not is_legible(reason) {
    fail calls.invalid("Give a reason that the team can read.", field: "reason")
  }

  bug.archive(cause, reason, tx.now)
  db.bugs.put(number, bug)
  history.record(edit db, tx, number, :archived(cause, reason))
}

// Moves a listed bug to just above another, or to the end.
export mutation move(edit db: State, edit tx: Tx, number: BugNumber, above: BugNumber?) {
  spec was = (old db).list.ranked
  claim succeeds
    == (tx.role >= Role.triager.rank() and was.has(number) and was.has(above else number))
  claim without(db.list.ranked, number) == without(was, number) and changes_only(old db, db, [])
  claim if succeeds and above is none { db.list.ranked.last() == number }
  claim if succeeds and above is some(next) and next != number {
    any at in 1..was.size {
      db.list.ranked[at - 1] == number and db.list.ranked[at] == next
    }
  }

  access.check_may_rank(tx)
  db.list.move(number, above)
}
