// The two tables of bugs, which the server searches, sorts and sends a page at a time.
import text_search
import extra/data_table { Query, ServerPage }
import server/backend { User }
import ./bug { Bug, BugNumber }
import ./state { State }
import ./summaries { Summary, summarize }

export query everything(user: User, db: State, query: Query) -> ServerPage<Summary> {
  answer(db, user, db.bugs.all().to_list(), query, default_sort: "-since")
}

export query archive(user: User, db: State, query: Query) -> ServerPage<Summary> {
  answer(db, user, db.bugs.all_by(it => it.archived).to_list(), query, default_sort: "-counted")
}

fn answer(
  db: State,
  user: User,
  take rows: List<(BugNumber, Bug)>,
  query: Query,
  default_sort: Str,
) -> ServerPage<Summary> {
  (stages, impacts) = (query.filter_values("stage"), query.filter_values("impact"))
  rows.retain(((_, bug)) => stages.is_empty() or stages.has(bug.standing.stage().name))
  rows.retain(((_, bug)) => impacts.is_empty() or impacts.has(bug.report.impact.name))
  words = query.search_words()
  if not words.is_empty() {
    rows.retain(((number, bug)) => has_words(number, bug, words))
  }

  order = query.order(default_sort)
  sort(edit rows, order.field)
  if order.is_descending { rows.reverse() }

  page = query.page_of(rows)
  shown = page.rows.map(((number, bug)) => summarize(db, user, number, bug))
  ServerPage { rows: shown, total: page.total, query: page.query }
}

fn has_words(number: BugNumber, bug: Bug, words: [Text]) -> Bool {
  reason: Str = if bug.standing is :archived(stay) { stay.reason } else { "" }
  text = text_search.fold("{bug.report.title} {bug.report.details} {reason}")
  words.all(word => word == "#{number}" or text.contains(word))
}

fn sort(edit rows: List<(BugNumber, Bug)>, field: Str) {
  match field {
    "title" => rows.sort_by(((_, bug)) => text_search.fold(bug.report.title))
    "stage" => rows.sort_by(((_, bug)) => Int(bug.standing.stage()))
    "impact" => rows.sort_by(((_, bug)) => Int(bug.report.impact))
    "people" => rows.sort_by(((_, bug)) => bug.seen_by.size)
    "counted" => rows.sort_by(((_, bug)) => (people_counted(bug), bug.since.ms()))
    else => rows.sort_by(((_, bug)) => bug.since.ms())
  }
}

fn people_counted(bug: Bug) -> Int {
  if bug.standing is :archived(stay) { stay.witnesses.size } else { 0 }
}
