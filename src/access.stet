// Who may do what. Queries and mutations get their bugs from here, and don't test the caller
// themselves.
import calls { Seen }
import server/backend { Tx, User }
import ./bug { Bug, BugNumber, Stage, Version }
import ./roles { Role }
import ./state { State }

// Everyone who is signed in is on the team, and may see every bug and add a sighting to it.
pub fn find(db: State, number: BugNumber) -> Bug {
  db.bugs.get(number) else fail calls.not_found("There's no bug #{number}.")
}

pub type Action = admit | archive

// Why this person may not do it. The first row that matches wins.
table person_refusal(action: Action, is_triager: Bool) -> Str? {
  _        | true  => none
  :admit   | false => "Only a triager can admit a bug to the list."
  :archive | false => "Only a triager can archive a bug."
}

// Why nobody can do it at this stage, in words that follow the bug's number.
table stage_refusal(action: Action, stage: Stage) -> Str? {
  :admit | :listed   => "is already on the list."
  _      | :archived => "is in the archive, and only sightings can bring it back."
  _      | :fixed    => "has been fixed."
  _      | _         => none
}

fn is_triager(role: Int) -> Bool { role >= Role.triager.rank() }

// The page has a button for each of these, so it offers only what the server would allow.
pub fn allowed(user: User, bug: Bug) -> List<Action> {
  Action.all.filter(action => {
    person_refusal(action, is_triager(user.role)) is none
      and stage_refusal(action, bug.standing.stage()) is none
  })
}

// Returns the bug if the caller may do `action` to it. Otherwise the page shows why not.
pub fn bug_for(db: State, tx: Tx, number: BugNumber, action: Action) -> Bug {
  bug = find(db, number)
  if person_refusal(action, is_triager(tx.role)) is some(why) { fail calls.forbidden(why) }
  if stage_refusal(action, bug.standing.stage()) is some(why) {
    fail calls.invalid("#{number} {why}")
  }

  bug
}

// The same for a decision, which also needs the bug to be as the caller saw it.
pub fn bug_to_decide(db: State, tx: Tx, seen: Seen<Version>, action: Action) -> Bug {
  number = seen.value.number
  bug = bug_for(db, tx, number, action)
  seen.check_unchanged(
    Version { number, revision: bug.revision },
    message: "#{number} has changed since you saw it. Look it over, and try again.",
  )
  bug
}

pub fn check_may_rank(tx: Tx) {
  if not is_triager(tx.role) { fail calls.forbidden("Only a triager can rank the list.") }
}
