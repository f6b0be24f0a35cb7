// Saying "I've run into this too".
import server/backend { Tx }
import ./access
import ./bug { BugNumber, Outcome }
import ./effects { added_deed, changes_only, standing_of }
import ./event { Note }
import ./history
import ./state { State }

// A sighting is true whatever the person's screen showed, so this takes no `Seen`. Its result tells
// them what came of it.
export mutation add(edit db: State, edit tx: Tx, number: BugNumber, note: Note) -> Outcome {
  claim succeeds == (standing_of(old db, number) is not none)
  claim if succeeds {
    added_deed(old db, db, number) == some(:sighted(note, result))
  }

  claim changes_only(old db, db, [number])

  var bug = access.find(db, number)
  outcome = bug.add_sighting(tx.user_id, db.quorum, tx.now)
  db.bugs.put(number, bug)
  history.record(edit db, tx, number, :sighted(note, outcome))
  outcome
}
