// Saying "I've run into this too".
import calls { Seen }
import server/backend { Tx }
import ./access
import ./bug { Outcome, Version }
import ./effects { added_deed, changes_only, standing_as_seen, standing_of }
import ./event { Note }
import ./history
import ./state { State }

// Its result tells the person what came of it.
export mutation add(edit db: State, edit tx: Tx, seen: Seen<Version>, note: Note) -> Outcome {
  spec named = seen.value.number
  spec is_up_to_date = standing_as_seen(old db, seen.value) is not none
  claim succeeds == match standing_of(old db, named) {
    none | some(:merged) => false
    some(:archived(_) | :fixed) => is_up_to_date
    else => true
  }

  claim if succeeds {
    added_deed(old db, db, named) == some(:sighted(note, result))
  }

  claim changes_only(old db, db, [named]) and db.list.ranked == (old db).list.ranked

  // One that was made before a displacement or a fix does nothing toward undoing it.
  claim is_up_to_date or identical(standing_of(db, named), standing_of(old db, named))

  number = seen.value.number
  var bug = access.bug_to_sight(db, seen)
  outcome = bug.add_sighting(tx.user_id, db.quorum, tx.now)
  db.bugs.put(number, bug)
  history.record(edit db, tx, number, :sighted(note, outcome))
  outcome
}
