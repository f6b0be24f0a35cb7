// Who may do what. Queries and mutations get their bugs from here, and don't test the caller
// themselves.
import calls
import ./bug { Bug, BugNumber }
import ./state { State }

// Everyone who is signed in is on the team, and may see every bug and add a sighting to it.
pub fn find(db: State, number: BugNumber) -> Bug {
  db.bugs.get(number) else fail calls.not_found("There's no bug #{number}.")
}
