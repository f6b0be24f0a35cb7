// What the first screen shows: the list, and the bugs that are asking for a place on it.
import server/backend { User }
import ./bug { Bug, BugNumber }
import ./state { State }
import ./summaries { Summary, summarize }

pub data Listing { places: Int, bugs: List<Summary> }

export query listing(user: User, db: State) -> Listing {
  bugs = db.list.ranked.map(number => summarize(db, user, number))
  Listing { places: db.list.places, bugs }
}

// `bugs` has the first of the `total` that are waiting.
pub data Queue { bugs: List<Summary>, total: Int }

const queue_size = 12

// The bug that's `kept` is included for as long as it's waiting, even if others overtake it.
export query queue(user: User, db: State, kept: BugNumber?) -> Queue {
  var waiting = db.bugs.all_by(it => it.waiting).map(row => (turn(row.value()), row.key()))
  waiting.sort()
  var bugs = List<Summary>()
  for position, (_, number) in waiting {
    if position < queue_size or kept == number { bugs.push(summarize(db, user, number)) }
  }

  Queue { bugs, total: waiting.size }
}

// The lowest is heard first.
fn turn(bug: Bug) -> (Bool, Bool, Int) {
  (bug.report.impact is not :blocking, bug.standing is :reported, -bug.seen_by.size)
}
