// Which bugs have been merged into which.
import ./bug { BugNumber }
import ./effects { saw_after }
import ./event { Event }
import ./state { State }

// The bug that has this one's sightings, which is itself unless it has been merged.
pub fn keeper_of(db: State, number: BugNumber) -> BugNumber { db.keepers.get(number) else number }

// Every bug whose sightings this one has, even by way of another.
pub fn of(db: State, kept: BugNumber) -> List<BugNumber> {
  claim every number: BugNumber { result.has(number) == (db.keepers.row(number) == kept) }

  db.keepers.all_with_key(it => it.keeper, kept).keys()
}

pub fn has_any(db: State, kept: BugNumber) -> Bool {
  db.keepers.count_by(it => it.keeper, kept) > 0
}

// Everyone who saw this bug, or any of its duplicates, after that time. A sighting stays in the
// history where it was first saved, so no merge can change its person or its time.
pub fn witnesses_after(db: State, number: BugNumber, time: Moment) -> Set<Text> {
  claim every person: Text { result.has(person) == saw_after(db, number, person, time) }

  sources = [number] + of(db, number)
  var people = Set<Text>()
  for done, source in sources {
    invariant every person: Text {
      people.has(person) == any key: (BugNumber, Int) {
        sources[..done].has(key.0) and witness_in(db.history.row(key), time) == person
      }
    }

    people.add_all(own_witnesses_after(db, source, time))
  }

  people
}

fn own_witnesses_after(db: State, number: BugNumber, time: Moment) -> Set<Text> {
  claim every person: Text {
    result.has(person) == any key: (BugNumber, Int) {
      key.0 == number and witness_in(db.history.row(key), time) == person
    }
  }

  keys = db.history.all().under(number).keys()
  var people = Set<Text>()
  for done, key in keys {
    invariant every person: Text {
      people.has(person) == any i in 0..done { witness_in(db.history.row(keys[i]), time) == person }
    }

    if witness_in(db.history.get(key), time) is some(person) { people.add(person) }
  }

  people
}

fn witness_in(line: Event?, time: Moment) -> Text? {
  event = try line
  made_at = event.given_time else event.at
  if event.deed is :reported | :sighted(_, _) and made_at > time { event.actor_id } else { none }
}

// Makes the duplicate lead to the kept bug, along with all that led to the duplicate.
pub fn hand_over(edit db: State, duplicate: BugNumber, kept: BugNumber) {
  claim (old db).keepers.row(duplicate) is none
  claim every other: BugNumber {
    was = (old db).keepers.row(other)
    db.keepers.row(other) == (if other == duplicate or was == duplicate { some(kept) } else { was })
  }

  earlier = of(db, duplicate)
  for done, number in earlier {
    invariant every other: BugNumber {
      db.keepers.row(other)
        == (if earlier[..done].has(other) { some(kept) } else { (old db).keepers.row(other) })
    }

    db.keepers.put(number, kept)
  }

  db.keepers.insert(duplicate, kept)
}
