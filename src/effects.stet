// The words in which a mutation's claims say what it saves. A rule can't see a request, so those
// claims are what tie the saved data to what was asked for.
import calls { Edit }
import ./bug { BugNumber, Standing, Version }
import ./event { Deed, Event }
import ./state { State }

pub spec fn standing_of(db: State, number: BugNumber) -> Standing? { db.bugs.row(number)?.standing }

// The bug's standing, or none if it has changed since this version was seen.
pub spec fn standing_as_seen(db: State, version: Version) -> Standing? {
  bug = try db.bugs.row(version.number)
  if bug.revision == version.revision { bug.standing } else { none }
}

// What was typed in a form, or none if the saved value has changed under it.
pub spec fn as_sent<T: Owned + Copy + Equal>(change: Edit<T>, saved: T) -> T? {
  some(change.over(saved)) catch _ { none }
}

pub spec fn history_size(db: State, number: BugNumber) -> Int {
  db.history.count_in(:under(number))
}

// What a change wrote at the end of a bug's history.
pub spec fn added_event(before: State, after: State, number: BugNumber) -> Event? {
  after.history.row((number, history_size(before, number)))
}

pub spec fn added_deed(before: State, after: State, number: BugNumber) -> Deed? {
  added_event(before, after, number)?.deed
}

// Whether the person reported or saw this bug, or one that has been merged into it, after that
// time.
pub spec fn saw_after(db: State, number: BugNumber, person: Text, time: Moment) -> Bool {
  any key: (BugNumber, Int) {
    (key.0 == number or db.keepers.row(key.0) == number)
      and db.history.row(key) is some(event)
      and event.deed is :reported | :sighted(_, _)
      and event.actor_id == person
      and (event.given_time else event.at) > time
  }
}

// The other bugs, both limits, the names and the senders are as they were.
pub spec fn changes_only(before: State, after: State, numbers: [BugNumber]) -> Bool {
  keeps_limits = after.list.places == before.list.places and after.quorum == before.quorum
  keeps_people = identical(after.names, before.names) and identical(after.senders, before.senders)
  keeps_limits and keeps_people and every other: BugNumber {
    numbers.has(other) or identical(after.bugs.row(other), before.bugs.row(other))
  }
}

// The bugs, their history, the list and both limits are as they were.
pub spec fn changes_only_people(before: State, after: State) -> Bool {
  identical(after, State { ..before, names: after.names, senders: after.senders })
}
