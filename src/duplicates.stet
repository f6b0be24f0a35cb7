// Which bugs have been merged into which.
import ./bug { BugNumber }
import ./effects { saw_after }
import ./state { State }

// The bug that has this one's sightings, which is itself unless it has been merged.
pub fn keeper_of(db: State, number: BugNumber) -> BugNumber { db.keepers.get(number) else number }

// Every bug whose sightings this one has, even by way of another.
pub fn of(db: State, kept: BugNumber) -> List<BugNumber> {
  db.keepers.all_with_key(it => it.keeper, kept).keys()
}

pub fn has_any(db: State, kept: BugNumber) -> Bool {
  db.keepers.count_by(it => it.keeper, kept) > 0
}

// Everyone who saw this bug, or any of its duplicates, after that time. A sighting stays in the
// history where it was first saved, so no merge can change its person or its time.
pub fn witnesses_after(db: State, number: BugNumber, time: Moment) -> Set<Text> {
  claim every person: Text { result.has(person) == saw_after(db, number, person, time) }

  var people = Set<Text>()
  for source in [number] + of(db, number) {
    for key in db.history.all().under(source).keys() {
      if db.history.get(key) is some(event)
          and event.deed is :reported | :sighted(_, _)
          and event.at > time {
        people.add(event.actor_id)
      }
    }
  }

  people
}

// Makes the duplicate lead to the kept bug, along with all that led to the duplicate.
pub fn hand_over(edit db: State, duplicate: BugNumber, kept: BugNumber) {
  for earlier in of(db, duplicate) { db.keepers.put(earlier, kept) }
  db.keepers.insert(duplicate, kept)
}
