// The two numbers that an admin sets.
import calls { Edit }
import server/backend { Tx, User }
import ./access
import ./bug { Bug, BugNumber, Quorum }
import ./effects { as_sent, history_size, standing_of }
import ./history
import ./roles { Role }
import ./short_list { Places }
import ./state { State }
import ./event { Event }

pub data Limits { places: Places, quorum: Quorum }

fn Limits.new(db: State) -> Limits { Limits { places: db.list.places, quorum: db.quorum } }

export query current(user: User, db: State) -> Limits {
  access.check_may_set_limits(user.role)
  Limits(db)
}

export mutation set(edit db: State, edit tx: Tx, change: Edit<Limits>) -> Limits {
  spec sent = as_sent(change, Limits { places: (old db).list.places, quorum: (old db).quorum })
  claim succeeds
    == (tx.role >= Role.admin.rank()
      and sent is some(wanted)
      and wanted.places >= (old db).list.ranked.size)
  claim if succeeds {
    sent == result and db.list.places == result.places and db.quorum == result.quorum
  }

  claim db.list.ranked == (old db).list.ranked
  claim every number: BugNumber {
    is_same_or_recalled((old db).bugs.row(number), db.bugs.row(number))
  }

  access.check_may_set_limits(tx.role)
  limits = change.over(Limits(db))
  db.list.resize(limits.places)
  db.quorum = limits.quorum
  recall_those_due(edit db, tx)
  limits
}

// A lower quorum may already have been met.
fn recall_those_due(edit db: State, tx: Tx) {
  numbers = db.bugs.all().keys()
  for done, number in numbers {
    invariant every i in done..numbers.size {
      identical(db.bugs.row(numbers[i]), (old db).bugs.row(numbers[i]))
    }

    invariant every i in 0..done {
      if db.bugs.row(numbers[i])?.standing is some(:archived(stay)) {
        stay.witnesses.size < db.quorum
      }
    }

    invariant every other: BugNumber {
      is_same_or_recalled((old db).bugs.row(other), db.bugs.row(other))
    }

    // Each bug that has come back has one more line in its history, and no other line is new.
    invariant every other: BugNumber {
      has_come_back(old db, db, other) or history_size(db, other) == history_size(old db, other)
    }

    invariant every key: (BugNumber, Int) {
      if has_come_back(old db, db, key.0) and key.1 == history_size(old db, key.0) {
        (old db).history.row(key) is none
          and db.history.row(key)
            == Event { actor_id: tx.user_id, at: tx.now, deed: :lowered_quorum(db.quorum) }
      } else {
        identical(db.history.row(key), (old db).history.row(key))
      }
    }

    var bug = access.find(db, number)
    if bug.recall_if_due(db.quorum, tx.now) {
      db.bugs.put(number, bug)
      history.record(edit db, tx, number, :lowered_quorum(db.quorum))
    }
  }
}

spec fn has_come_back(before: State, after: State, number: BugNumber) -> Bool {
  standing_of(before, number) is some(:archived(_))
    and standing_of(after, number) is some(:recalled(_))
}

spec fn is_same_or_recalled(was: Bug?, now: Bug?) -> Bool {
  identical(was, now)
    or (was is some(earlier)
      and earlier.standing is :archived(stay)
      and now is some(bug)
      and identical(bug, Bug {
        ..earlier,
        standing: :recalled(stay),
        since: bug.since,
        revision: bug.revision,
      }))
}
