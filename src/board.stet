// What the first screen shows: the list, and the bugs that are asking for a place on it.
import server/backend { User }
import ./access
import ./state { State }
import ./summaries { Summary, summarize }

pub data Listing { places: Int, bugs: List<Summary> }

export query listing(user: User, db: State) -> Listing {
  bugs = db.list.ranked.map(number => summarize(db, user, number, access.find(db, number)))
  Listing { places: db.list.places, bugs }
}

// `bugs` has the first of the `total` that are waiting.
pub data Queue { bugs: List<Summary>, total: Int }

const queue_size = 12

export query queue(user: User, db: State) -> Queue {
  var waiting = db.bugs.all_by(it => it.waiting).to_list()
  waiting.sort_by(((number, bug)) => (bug.standing is :reported, -bug.seen_by.size, number))
  total = waiting.size
  waiting.truncate(queue_size)
  Queue { bugs: waiting.map(((number, bug)) => summarize(db, user, number, bug)), total }
}
