// What the first screen shows: the list, and the bugs that are asking for a place on it.
import server/backend { User }
import ./access
import ./state { State }
import ./summaries { Summary, summarize }

pub data Listing { places: Int, bugs: List<Summary> }

export query listing(user: User, db: State) -> Listing {
  bugs = db.list.ranked.map(number => summarize(db, user, number, access.find(db, number)))
  Listing { places: db.list.places, bugs }
}
