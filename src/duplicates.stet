// Which bugs have been merged into which.
import ./bug { BugNumber }
import ./state { State }

// The bug that has this one's sightings, which is itself unless it has been merged.
pub fn keeper_of(db: State, number: BugNumber) -> BugNumber { db.keepers.get(number) else number }

// Every bug whose sightings this one has, even by way of another.
pub fn of(db: State, kept: BugNumber) -> List<BugNumber> {
  db.keepers.all_with_key(it => it.keeper, kept).keys()
}

// Makes the duplicate lead to the kept bug, along with all that led to the duplicate.
pub fn hand_over(edit db: State, duplicate: BugNumber, kept: BugNumber) {
  for earlier in of(db, duplicate) { db.keepers.put(earlier, kept) }
  db.keepers.insert(duplicate, kept)
}
