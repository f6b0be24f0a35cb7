// Saying "I've run into this too".
import calls { Seen }
import server/backend { Tx }
import ./access
import ./bug { Bug, Outcome, Version }
import ./effects { added_event, changes_only, standing_as_seen, standing_of }
import ./event { Event, Note }
import ./history
import ./state { State }

// With no `given_time`, the sighting is made now. Its result tells the person what came of it.
export mutation add(
  edit db: State,
  edit tx: Tx,
  seen: Seen<Version>,
  note: Note,
  given_time: Moment?,
) -> Outcome {
  spec named = seen.value.number
  spec is_up_to_date = standing_as_seen(old db, seen.value) is not none
  spec is_in_range =
    given_time is none or (given_time is some(time) and 0h <= (old tx).now - time <= 24h * 90)
  claim succeeds
    == (is_in_range and match standing_of(old db, named) {
      none | some(:merged) => false
      some(:archived(_) | :fixed) => is_up_to_date
      else => true
    })

  claim if succeeds {
    added_event(old db, db, named)
      == Event { actor_id: tx.user_id, at: tx.now, deed: :sighted(note, result), given_time }
  }

  claim changes_only(old db, db, [named]) and db.list.ranked == (old db).list.ranked

  // One that was made before a displacement or a fix does nothing toward undoing it.
  claim is_up_to_date or identical(standing_of(db, named), standing_of(old db, named))
  claim if given_time is some(time)
      and (old db).bugs.row(named) is some(was)
      and time <= was.since {
    db.bugs.row(named) is some(now)
      and identical(now, Bug { ..was, sightings: now.sightings, seen_by: now.seen_by })
  }

  number = seen.value.number
  var bug = access.bug_to_sight(db, seen)
  if given_time is some(time) { check_time(time, tx.now) }
  outcome = bug.add_sighting(tx.user_id, db.quorum, tx.now, given_time: given_time)
  db.bugs.put(number, bug)
  history.record(edit db, tx, number, :sighted(note, outcome), given_time: given_time)
  outcome
}

const days_back = 90

fn check_time(time: Moment, now: Moment) {
  if time > now {
    fail calls.invalid("That time hasn't come yet.", field: "given_time")
  }

  if time < now - 24h * days_back {
    fail calls.invalid("Give a time within the last {days_back} days.", field: "given_time")
  }
}
