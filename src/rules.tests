// These tests break each rule on purpose. The mutations never do, so nothing else would notice if a
// rule were weakened or removed.
import server/saved_state
import ./bug { Bug }
import ./event { Deed, Event }
import ./reports { titled }

fn sample() -> State {
  var db = State {}
  db.bugs.insert(1, Bug(titled("Crash"), "ann", Moment.epoch()))
  db.history.insert((1, 0), event_by("ann", :reported))
  db
}

fn event_by(actor_id: Str, deed: Deed) -> Event { Event { actor_id, at: Moment.epoch(), deed } }

// Returns the name of the rule that stops this edit to the sample, or "" if none does.
fn broken_rule(user_id: Str, role: Role, make_edit: fn(edit State)) -> Text {
  before = sample()
  var after = copy before, tx = saved_state.fake_tx(user_id, Moment.epoch(), role.rank())
  make_edit(edit after)
  saved_state.run_rules(before, after, edit tx)
  if tx.broken_rule is some(rule) { "{rule.text()}" } else { "" }
}

test "only a triager can set someone else's name" {
  expect broken_rule("ann", :member, db => db.names.put("ann", "Ann")) == ""
  expect broken_rule("bo", :triager, db => db.names.put("ann", "Ann")) == ""
  expect broken_rule("bo", :member, db => db.names.put("ann", "Ann"))
    == "only a triager can set someone else's name"
}

test "a bug stays on record, in its reporter's name" {
  rule = "a bug stays on record, in its reporter's name"
  by_bo = Bug(titled("Typo"), "bo", Moment.epoch())
  expect broken_rule("bo", :member, db => db.bugs.put(9, by_bo)) == ""
  expect broken_rule("ann", :admin, db => db.bugs.put(9, by_bo)) == rule
  expect broken_rule("bo", :admin, db => db.bugs.put(1, by_bo)) == rule
  expect broken_rule("ann", :admin, db => db.bugs.remove(1)) == rule
}

test "history is only added to, and only in one's own name" {
  rule = "history is only added to, and only in one's own name"
  by_ann = event_by("ann", :sighted("", :noted))
  expect broken_rule("ann", :member, db => db.history.put((1, 1), by_ann)) == ""
  expect broken_rule("bo", :admin, db => db.history.put((1, 1), by_ann)) == rule
  expect broken_rule("ann", :admin, db => db.history.put((1, 0), by_ann)) == rule
  expect broken_rule("ann", :admin, db => db.history.remove((1, 0))) == rule
}
