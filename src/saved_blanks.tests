// An earlier release took U+FFFC for a character that shows. What it saved has to go on working.
import calls { Edit, Seen }
import server/saved_state { Tx }
import ./account
import ./bug { Bug, Stay, Version }
import ./event { Event }
import ./helpers { titled }
import ./reports
import ./roles { Role }
import ./sightings
import ./state { State }
import ./triage

// Cy passes for Tia. #1 has a blank title, and #2 was archived for a blank reason.
fn saved_earlier() -> State {
  var db = State { quorum: 1 }
  db.names.insert("tia", "Tia")
  db.names.insert("cy", "Tia\u{fffc}")
  bug = Bug(titled("\u{fffc}"), "cy", Moment.epoch())
  db.bugs.insert(1, bug)
  db.bugs.insert(2, Bug {
    ..bug,
    standing: :archived(Stay { cause: :dropped, reason: "\u{fffc}" }),
  })

  for number in [1, 2] {
    db.history.insert((number, 0), Event { actor_id: "cy", at: Moment.epoch(), deed: :reported })
  }

  db
}

// Makes a change as Tia, who is a triager, or as Cy, and expects it to keep every rule.
fn change(edit db: State, user_id: Str, mutate: fn(edit State, edit Tx)) {
  role: Role = if user_id == "tia" { :triager } else { :member }
  var tx = saved_state.fake_tx(user_id, Moment.epoch() + 1h, role.rank())
  before = copy db
  mutate(edit db, edit tx)
  saved_state.run_rules(before, db, edit tx)
  expect tx.broken_rule is none
}

fn first_seen(number: Int) -> Seen<Version> { Seen.of(Version { number, revision: 1 }) }

test "a bug that was saved with a blank title or reason can be seen, admitted and corrected" {
  var db = saved_earlier()
  for number in [1, 2] {
    change(edit db, "cy", (next, tx) => {
      _ = sightings.add(edit next, edit tx, first_seen(number), "", none)
    })
  }

  expect db.bugs.get(2)?.standing is some(:recalled(stay)) and stay.reason == "\u{fffc}"
  change(edit db, "tia", (next, tx) => triage.admit(edit next, edit tx, first_seen(1), 1, none))
  expect db.list.ranked == [1] and db.bugs.get(1)?.report.title == "\u{fffc}"
  change(edit db, "tia", (next, tx) => {
    _ = reports.correct(edit next, edit tx, 1, Edit.of(titled("\u{fffc}"), titled("Crash")))
  })

  expect db.bugs.get(1)?.report.title == "Crash" and db.names.get("cy") == "Tia\u{fffc}"
}

test "a name that was saved with a hidden character can be changed, and its double can be kept" {
  var db = saved_earlier()
  change(edit db, "tia", (next, tx) => {
    _ = account.rename(edit next, edit tx, Edit.of("Tia", "Tia"))
  })

  change(edit db, "cy", (next, tx) => {
    _ = account.rename(edit next, edit tx, Edit.of("Tia\u{fffc}", "Cy"))
  })

  expect db.names.all().values() == ["Cy", "Tia"]
}
