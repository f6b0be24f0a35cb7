// A bug as the page shows it, with names in place of account ids.
import fields
import server/backend { User }
import ./access { Action }
import ./account
import ./bug { BugNumber, Cause, Impact, Report, Stage, Stay, Version }
import ./duplicates
import ./state { State }

pub data Summary {
  key number: BugNumber,
  version: Version,
  title: Text,
  impact: Impact,
  reporter: Text,
  stage: Stage,
  since: Moment,
  people: Int,
  sightings: Int,
  rank: Int?,
  fixer: Text?,
  stay: StaySummary?,  // if it's in the archive, or has just come back
  allowed: List<Action>,
}

pub Summary is fields.Fields

pub data StaySummary {
  cause: Cause,
  reason: Text,
  witnesses: List<Text>,
  has_counted_me: Bool,
  quorum: Int,
}

pub fn summarize(db: State, user: User, number: BugNumber) -> Summary {
  bug = access.find(db, number)
  Summary {
    number,
    version: Version { number, revision: bug.revision },
    title: bug.report.title,
    impact: bug.report.impact,
    reporter: account.name_of(db, bug.reporter_id),
    stage: bug.standing.stage(),
    since: bug.since,
    people: bug.seen_by.size,
    sightings: bug.sightings,
    rank: db.list.ranked.find(number).map(position => position + 1),
    fixer: bug.fixer_id().map(id => account.name_of(db, id)),
    stay: match bug.standing {
      :archived(stay) | :recalled(stay) => summarize_stay(db, user, stay)
      else => none
    },
    allowed: access.allowed(user, bug),
  }
}

fn summarize_stay(db: State, user: User, stay: Stay) -> StaySummary {
  StaySummary {
    cause: stay.cause,
    reason: stay.reason,
    witnesses: stay.witnesses.map(id => account.name_of(db, id)),
    has_counted_me: stay.witnesses.has(user.id),
    quorum: db.quorum,
  }
}

pub data Link { key number: BugNumber, title: Text }

fn Link.new(db: State, number: BugNumber) -> Link {
  Link { number, title: access.find(db, number).report.title }
}

pub data Dossier {
  summary: Summary,
  report: Report,
  may_correct: Bool,
  merged_into: Link?,  // the bug that has its sightings now
  duplicates: List<Link>,
}

export query one(user: User, db: State, number: BugNumber) -> Dossier {
  bug = access.find(db, number)
  Dossier {
    summary: summarize(db, user, number),
    report: bug.report,
    may_correct: access.may_correct(db, user, number, bug),
    merged_into: db.keepers.get(number).map(kept => Link(db, kept)),
    duplicates: duplicates.of(db, number).map(duplicate => Link(db, duplicate)),
  }
}
