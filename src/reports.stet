// Reporting a bug, and correcting a report.
import calls { Edit }
import server/backend { Tx }
import ./access
import ./bug { Bug, BugNumber, Report }
import ./history
import ./legible { is_legible }
import ./state { State }

export mutation add(edit db: State, edit tx: Tx, report: Report) -> BugNumber {
  check_title(report.title)
  number = db.bugs.size() + 1
  db.bugs.insert(number, Bug(report, tx.user_id, tx.now))
  history.record(edit db, tx, number, :reported)
  number
}

// The history keeps the old words, since they're what earlier sightings and decisions were about.
export mutation correct(
  edit db: State,
  edit tx: Tx,
  number: BugNumber,
  change: Edit<Report>,
) -> Report {
  bug = access.bug_to_correct(db, tx, number)
  report = change.over(bug.report)
  if report.title != bug.report.title { check_title(report.title) }
  if report != bug.report {
    db.bugs.put(number, Bug { ..bug, report, revision: bug.revision + 1 })
    history.record(edit db, tx, number, :corrected(bug.report))
  }

  report
}

fn check_title(title: Str) {
  if not is_legible(title) {
    fail calls.invalid("Say what's wrong in words that the team can read.")
  }
}
