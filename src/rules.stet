// The rules in NOTES.md, as tests of the saved data before and after a change. state.stet lists
// them. They don't call the code that makes the changes, so one slip can't be in both.
import ./roles { Role }
import ./state { State }

// ## People

pub fn names_are_own(before: State, after: State, user_id: Str, role: Int) -> Bool {
  role >= Role.triager.rank() or after.names.all_changes(before.names, (id, _, _) => id == user_id)
}

// ## The record

pub fn bugs_stay(before: State, after: State, user_id: Str) -> Bool {
  after.bugs.all_changes(before.bugs, (_, was, now) => {
    now is some(bug) and bug.reporter_id == (was?.reporter_id else user_id)
  })
}

pub fn history_stays(before: State, after: State, user_id: Str) -> Bool {
  after.history.all_changes(before.history, (_, was, now) => {
    was is none and now is some(event) and event.actor_id == user_id
  })
}
