// Finds the bugs that a new report may be about. A second report of an archived bug would be a
// sighting that didn't count for it until a triager merged the two.
import text_search
import unicode
import server/backend { User }
import ./access
import ./bug { BugNumber }
import ./catalog { max_query_bytes }
import ./duplicates
import ./state { State }
import ./summaries { Summary, summarize }

const max_matches = 5

// No title is longer than this, and it limits the work that a caller can ask for.
const max_title_bytes = 480

const filler: List<Text> = [
  "the", "and", "for", "not", "can", "are", "but", "has", "when", "with", "after", "from",
]

// Those that share the most words come first, and then the newest.
export query of_title(user: User, db: State, title: Text) -> List<Summary> {
  wanted = keywords(title.first_bytes(max_title_bytes))
  if wanted.is_empty() { return [] }

  var scores = db.bugs.all().map(row => (shared_words(wanted, row.value().report.title), row.key()))
  scores.retain(((score, _)) => score > 0)
  var numbers = best_first(db, scores)
  numbers.truncate(max_matches)
  numbers.map(number => summarize(db, user, number))
}

const max_offers = 8

// The bugs that `duplicate` might be merged into, of those whose number or title fits the search.
// One that's asked for by number comes first, then its look-alikes, and then the newest.
export query to_keep(user: User, db: State, duplicate: BugNumber, search: Text) -> List<Summary> {
  wanted = keywords(access.find(db, duplicate).report.title)
  typed = text_search.fold(search.first_bytes(max_query_bytes).trim())
  (named, words) = ((typed.strip_prefix("#") else typed).to_int(), typed.words().list())

  var scores = List<(Int, BugNumber)>()
  for row in db.bugs.all() {
    (number, title) = (row.key(), text_search.fold(row.value().report.title))
    if named == number {
      scores.push((wanted.size + 1, number))
    } else if words.all(word => title.bytes.contains(word)) {
      scores.push((shared_words(wanted, title), number))
    }
  }

  var numbers = best_first(db, scores).filter(number => number != duplicate)
  numbers.truncate(max_offers)
  numbers.map(number => summarize(db, user, number))
}

// A merged bug's score goes to the bug that has its sightings, which comes once, at its best.
fn best_first(db: State, scores: [(Int, BugNumber)]) -> List<BugNumber> {
  var kept = scores.map(((score, number)) => (score, duplicates.keeper_of(db, number)))
  kept.sort_by(((score, number)) => (-score, -number))
  Set.of(kept.map(((_, number)) => number)).into_list()
}

// A word also matches a longer one that it begins, so "crash" finds "crashes", and the reverse.
fn shared_words(wanted: Set<Text>, title: Str) -> Int {
  found = keywords(title)
  wanted.count(word => found.any(other => other.starts_with(word) or word.starts_with(other)))
}

fn keywords(title: Str) -> Set<Text> {
  var spaced = ""
  for c in text_search.fold(title).chars {
    spaced.push_char(if unicode.is_word_char(c) { c } else { ' ' })
  }

  var words = Set<Text>()
  for word in spaced.split(' ') {
    if word.size >= 3 and not filler.has(word) { words.add(word) }
  }

  words
}
