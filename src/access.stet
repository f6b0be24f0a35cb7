// Who may do what. Queries and mutations get their bugs from here, and don't test the caller
// themselves.
import calls { Seen }
import server/backend { Staff, Tx, User }
import server/members { Member }
import ../share/joining { only_admins_invite }
import ./bug { Bug, BugNumber, Standing, Version }
import ./duplicates
import ./roles { Role }
import ./state { State }

// Everyone who is signed in is on the team, and may see every bug.
pub fn find(db: State, number: BugNumber) -> Bug {
  db.bugs.get(number) else fail calls.not_found("There's no bug #{number}.")
}

// A sighting that was on its way when a bug was archived or fixed mustn't count as one made since.
// While it's waiting or listed, it's true whatever the person's screen showed.
pub fn bug_to_sight(db: State, seen: Seen<Version>) -> Bug {
  number = seen.value.number
  bug = find(db, number)
  stage: Str = match bug.standing {
    :archived(_) => "in the archive"
    :fixed => "marked fixed"
    :merged => {
      kept = duplicates.keeper_of(db, number)
      fail calls.invalid("#{number} was merged into #{kept}. Add your sighting there.")
    }
    else => return bug
  }

  advice = "If you've run into it since, add your sighting again."
  seen.check_unchanged(
    Version { number, revision: bug.revision },
    message: "#{number} has changed since you saw it, and is {stage}. {advice}",
  )
  bug
}

// A merge is two of these: `merge` for the duplicate, and `keep` for the other bug.
pub type Action = admit | archive | take_on | release | mark_fixed | merge | keep

// Why this person may not do it. The first row that matches wins.
table person_refusal(action: Action, is_triager: Bool, is_fixer: Bool) -> Str? {
  _                       | true | _     => none
  :admit                  | _    | _     => "Only a triager can admit a bug to the list."
  :archive                | _    | _     => "Only a triager can archive a bug."
  :merge or :keep         | _    | _     => "Only a triager can merge bugs."
  :take_on                | _    | _     => none
  :release or :mark_fixed | _    | true  => none
  :release or :mark_fixed | _    | false => "Only a triager, or whoever has taken a bug on, can do that."
}

// Why nobody can do it now, in words that follow the bug's number.
table standing_refusal(action: Action, standing: Standing) -> Str? {
  _                    | :merged          => "has been merged into another bug."
  :merge               | :fixed           => "has been fixed, so it can't be merged into another bug."
  :merge or :keep      | _                => none
  _                    | :archived(_)     => "is in the archive, and only sightings can bring it back."
  _                    | :fixed           => "has been fixed."
  :admit               | :listed(_)       => "is already on the list."
  :take_on             | :listed(some(_)) => "has already been taken on."
  :release             | :listed(none)    => "has already been unassigned."
  _                    | :listed(_)       => none
  :take_on or :release | _                => "isn't on the list."
  _                    | _                => none
}

pub fn is_triager(role: Int) -> Bool { role >= Role.triager.rank() }
pub fn is_admin(role: Int) -> Bool { role >= Role.admin.rank() }

// The page has a button for each of these, so it offers only what the server would allow.
pub fn allowed(user: User, bug: Bug) -> List<Action> {
  Action.all.filter(action => {
    person_refusal(action, is_triager(user.role), is_fixer: bug.fixer_id() == user.id) is none
      and standing_refusal(action, bug.standing) is none
  })
}

// Returns the bug if the caller may do `action` to it, and it's still as they saw it. Otherwise the
// page shows why not.
pub fn bug_to_decide(db: State, tx: Tx, seen: Seen<Version>, action: Action) -> Bug {
  number = seen.value.number
  bug = find(db, number)
  is_fixer = bug.fixer_id() == tx.user_id
  if person_refusal(action, is_triager(tx.role), is_fixer) is some(why) {
    fail calls.forbidden(why)
  }

  if standing_refusal(action, bug.standing) is some(why) { fail calls.invalid("#{number} {why}") }
  seen.check_unchanged(
    Version { number, revision: bug.revision },
    message: "#{number} has changed since you saw it. Look it over, and try again.",
  )
  bug
}

// A decision is about the words that the triager read, so the reporter can't change those
// afterward.
table correction_refusal(
  is_triager: Bool,
  is_reporter: Bool,
  standing: Standing,
  has_duplicates: Bool,
) -> Str? {
  _    | _     | :merged   | _     => "This bug has been merged into another, so nobody can correct it."
  true | _     | _         | _     => none
  _    | false | _         | _     => "Only its reporter or a triager can correct a report."
  _    | _     | :reported | false => none
  _    | _     | _         | _     => "A triager has decided about this bug, so only a triager can correct it."
}

pub fn may_correct(db: State, user: User, number: BugNumber, bug: Bug) -> Bool {
  (is_reporter, has_duplicates) = (bug.reporter_id == user.id, duplicates.has_any(db, number))
  correction_refusal(is_triager(user.role), is_reporter, bug.standing, has_duplicates) is none
}

pub fn bug_to_correct(db: State, tx: Tx, number: BugNumber) -> Bug {
  bug = find(db, number)
  (is_reporter, has_duplicates) = (bug.reporter_id == tx.user_id, duplicates.has_any(db, number))
  if correction_refusal(is_triager(tx.role), is_reporter, bug.standing, has_duplicates)
      is some(why) {
    fail calls.forbidden(why)
  }

  bug
}

pub fn check_may_rank(tx: Tx) {
  if not is_triager(tx.role) { fail calls.forbidden("Only a triager can rank the list.") }
}

pub fn check_may_set_limits(role: Int) {
  if not is_admin(role) { fail calls.forbidden("Only an admin can set the limits.") }
}

pub fn check_may_invite(role: Int) {
  if not is_admin(role) { fail calls.forbidden(only_admins_invite) }
}

pub fn check_may_set_role(role: Int) {
  if not is_admin(role) { fail calls.forbidden("You aren't allowed to do that.") }
}

// Staff can change those of a lower rank, and admins can also demote or disable each other. Nobody
// can change their own account, so an admin is always left. Team offers changes by this, and it's
// Stet's `members` that refuses any other.
pub fn may_change(staff: Staff, member: Member) -> Bool {
  member.role < staff.role
    or (member.role == staff.role and is_admin(staff.role) and member.id != staff.id)
}
