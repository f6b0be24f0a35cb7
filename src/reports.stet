// Reporting a bug.
import server/backend { Tx }
import ./bug { Bug, BugNumber, Report }
import ./history
import ./state { State }

export mutation add(edit db: State, edit tx: Tx, report: Report) -> BugNumber {
  number = db.bugs.size() + 1
  db.bugs.insert(number, Bug(report, tx.user_id, tx.now))
  history.record(edit db, tx, number, :reported)
  number
}
