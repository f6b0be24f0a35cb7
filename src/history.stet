// The record of who did what to each bug.
import server/backend { Tx }
import ./access
import ./account
import ./bug { BugNumber }
import ./event { Deed, Event }
import ./state { State }

pub fn record(
  edit db: State,
  tx: Tx,
  number: BugNumber,
  take deed: Deed,
  given_time: Moment? = none,
) {
  position = db.history.count_under(number)
  db.history.insert((number, position), Event {
    actor_id: tx.user_id,
    at: tx.now,
    deed,
    given_time,
  })
}

pub data Entry { key position: Int, actor: Text, at: Moment, deed: Deed, given_time: Moment? }

fn Entry.new(db: State, position: Int, saved: Event) -> Entry {
  Entry {
    position,
    actor: account.name_of(db, saved.actor_id),
    at: saved.at,
    deed: saved.deed,
    given_time: saved.given_time,
  }
}

// `older` is what to pass as `cursor` for the following page, if there is one.
pub data EntryPage { entries: List<Entry>, older: Text? }

const page_size = 50

// Gives the newest entries first.
export query of_bug(db: State, number: BugNumber, cursor: Text?) -> EntryPage {
  _ = access.find(db, number)
  newest_first = db.history.all().under(number).reversed()
  page = newest_first.page(cursor else "", page_size, (key, saved) => Entry(db, key.1, saved))
  EntryPage { entries: page.items, older: page.next }
}

pub data News { number: BugNumber, title: Text, entry: Entry }

const news_size = 6

// The latest things to happen to any bug.
export query news(db: State) -> List<News> {
  latest = db.history.all_by(it => it.news).reversed().limit(news_size).to_list()
  latest.map((((number, position), saved)) => News {
    number,
    title: access.find(db, number).report.title,
    entry: Entry(db, position, saved),
  })
}
