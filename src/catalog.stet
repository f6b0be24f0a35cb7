// The two tables of bugs, which the server searches, sorts and sends a page at a time.
import text_search
import extra/data_table { Query, ServerPage }
import server/backend { User }
import ./access
import ./bug { Bug, BugNumber }
import ./state { State }
import ./summaries { Summary, summarize }

export query everything(user: User, db: State, query: Query) -> ServerPage<Summary> {
  answer(db, user, db.bugs.all().keys(), query, default_sort: "-since")
}

export query archive(user: User, db: State, query: Query) -> ServerPage<Summary> {
  answer(db, user, db.bugs.all_by(it => it.archived).keys(), query, default_sort: "-counted")
}

fn answer(
  db: State,
  user: User,
  numbers: [BugNumber],
  query: Query,
  default_sort: Str,
) -> ServerPage<Summary> {
  asked = shortened(query)
  (stages, impacts) = (asked.filter_values("stage"), asked.filter_values("impact"))
  words = asked.search_words()
  order = asked.order(default_sort)

  // Only one bug is held at a time, since all of them may not fit in a request's memory.
  var matches = numbers.filter_map(number => {
    bug = access.find(db, number)
    is_match = (stages.is_empty() or stages.has(bug.standing.stage().name))
      and (impacts.is_empty() or impacts.has(bug.report.impact.name))
      and (words.is_empty() or has_words(number, bug, words))
    if is_match { (sort_key(bug, order.field), number) } else { none }
  })

  matches.sort()
  if order.is_descending { matches.reverse() }

  page = query.page_of(matches)
  shown = page.rows.map(((_, number)) => summarize(db, user, number))
  ServerPage { rows: shown, total: page.total, query: page.query }
}

// This limits every search, and a table's filter and sort too. Taking a query's texts apart costs
// the square of their length.
pub const max_query_bytes = 2_000

// A longer search isn't refused, since someone may paste a whole error message into it.
fn shortened(query: Query) -> Query {
  Query {
    ..query,
    search: query.search.first_bytes(max_query_bytes),
    filter: query.filter.first_bytes(max_query_bytes),
    sort: query.sort.first_bytes(max_query_bytes),
  }
}

fn has_words(number: BugNumber, bug: Bug, words: [Text]) -> Bool {
  reason: Str = if bug.standing is :archived(stay) { stay.reason } else { "" }
  text = text_search.fold("{bug.report.title} {bug.report.details} {reason}")
  words.all(word => word == "#{number}" or text.contains(word))
}

data SortKey { text: Text = "", figure: Int = 0, since_ms: Int = 0 }

SortKey is Ordered

fn sort_key(bug: Bug, field: Str) -> SortKey {
  match field {
    "title" => SortKey { text: text_search.fold(bug.report.title) }
    "stage" => SortKey { figure: Int(bug.standing.stage()) }
    "impact" => SortKey { figure: Int(bug.report.impact) }
    "people" => SortKey { figure: bug.seen_by.size }
    "counted" => SortKey { figure: people_counted(bug), since_ms: bug.since.ms() }
    else => SortKey { since_ms: bug.since.ms() }
  }
}

fn people_counted(bug: Bug) -> Int {
  if bug.standing is :archived(stay) { stay.witnesses.size } else { 0 }
}
