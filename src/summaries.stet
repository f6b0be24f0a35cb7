// A bug as the page shows it, with names in place of account ids.
import ./access
import ./account
import ./bug { Bug, BugNumber, Impact, Report, Stage }
import ./state { State }

pub data Summary {
  key number: BugNumber,
  title: Text,
  impact: Impact,
  reporter: Text,
  stage: Stage,
  since: Moment,
  people: Int,
  sightings: Int,
}

pub fn summarize(db: State, number: BugNumber, bug: Bug) -> Summary {
  Summary {
    number,
    title: bug.report.title,
    impact: bug.report.impact,
    reporter: account.name_of(db, bug.reporter_id),
    stage: bug.standing.stage(),
    since: bug.since,
    people: bug.seen_by.size,
    sightings: bug.sightings,
  }
}

pub data Dossier { summary: Summary, report: Report }

export query one(db: State, number: BugNumber) -> Dossier {
  bug = access.find(db, number)
  Dossier { summary: summarize(db, number, bug), report: bug.report }
}
