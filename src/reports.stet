// Reporting a bug, and correcting a report.
import calls { Edit }
import server/backend { Tx }
import ./access
import ./bug { Bug, BugNumber, Report }
import ./effects { added_deed, as_sent, changes_only }
import ./history
import ./legible { is_legible }
import ./roles { Role }
import ./state { State }

export mutation add(edit db: State, edit tx: Tx, report: Report) -> BugNumber {
  claim succeeds == is_legible(report.title)
  claim if succeeds {
    result == (old db).bugs.size() + 1
      and (old db).bugs.row(result) is none
      and db.bugs.row(result) is some(bug)
      and (bug.report, bug.reporter_id, bug.since) == (report, tx.user_id, tx.now)
      and bug.standing is :reported
      and added_deed(old db, db, result) is some(:reported)
      and changes_only(old db, db, [result])
      and db.list.ranked == (old db).list.ranked
  }

  check_title(report.title)
  number = db.bugs.size() + 1
  db.bugs.insert(number, Bug(report, tx.user_id, tx.now))
  history.record(edit db, tx, number, :reported)
  number
}

// The history keeps the old words, since they're what earlier sightings and decisions were about.
export mutation correct(
  edit db: State,
  edit tx: Tx,
  number: BugNumber,
  change: Edit<Report>,
) -> Report {
  spec named = (old db).bugs.row(number)
  spec is_keeper = any other: BugNumber { (old db).keepers.row(other) == number }
  claim succeeds
    == (named is some(was)
      and was.standing is not :merged
      and (tx.role >= Role.triager.rank()
        or (was.reporter_id == tx.user_id and was.standing is :reported and not is_keeper))
      and as_sent(change, was.report) is some(sent)
      and (sent.title == was.report.title or is_legible(sent.title)))
  claim if succeeds and named is some(was) {
    as_sent(change, was.report) == result
      and if result == was.report {
        identical(db, old db)
      } else {
        db.bugs.row(number) is some(now)
          and now.revision == was.revision + 1
          and identical(now, Bug { ..was, report: result, revision: now.revision })
          and added_deed(old db, db, number) == some(:corrected(was.report))
      }
  }

  claim changes_only(old db, db, [number]) and db.list.ranked == (old db).list.ranked

  bug = access.bug_to_correct(db, tx, number)
  report = change.over(bug.report)
  if report.title != bug.report.title { check_title(report.title) }
  if report != bug.report {
    db.bugs.put(number, Bug { ..bug, report, revision: bug.revision + 1 })
    history.record(edit db, tx, number, :corrected(bug.report))
  }

  report
}

fn check_title(title: Str) {
  if not is_legible(title) {
    fail calls.invalid("Say what's wrong in words that the team can read.")
  }
}
