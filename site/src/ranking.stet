// The short list. Its places are numbered down the side, and stay put while the bugs move.
import extra/sortable { Sortable }
import ../../src/board { Listing }
import ../../src/summaries { Summary }
import ../../src/triage
import ./labels { BugHeading }
import ./sighting { SeenButton }

pub view Ranking(listing: Listing, may_rank: Bool) {
  // A move shows at once, and goes back if the server refuses it.
  live moves = Server.triage.move.pending.map(call => (call.args.number, call.args.above))
  live bugs = after_moves(listing.bugs, @moves)

  <div class="stack">
    <hgroup>
      <h1>"The short list"</h1>
      <p>{describe_room(listing)}</p>
    </hgroup>
    <div class="places">
      <div class="numerals" aria-hidden="true">
        for rank in 1..=listing.places { <span class.vacant={rank > @bugs.size}>"{rank}"</span> }
      </div>
      <div>
        if may_rank and not @bugs.is_empty() {
          <Sortable
            items={@bugs}
            id={bug => bug.number}
            name={bug => bug.title}
            label="The short list"
            on.move={Server.triage.move(value.id, value.before)}
          >
            view row(bug) { <ListedBug bug={bug}/> }
          </Sortable>
        } else {
          <ol aria-label="The short list">
            for bug in @bugs { <li><ListedBug bug={bug}/></li> }
          </ol>
        }
        for _rank in @bugs.size..listing.places { <p class="free">"Free place"</p> }
      </div>
    </div>
  </div>
}

view ListedBug(bug: Summary) {
  <div class="listed">
    <BugHeading bug={bug}/>
    <SeenButton bug={bug}/>
  </div>
}

fn describe_room(listing: Listing) -> Text {
  free = listing.places - listing.bugs.size
  if free == 0 {
    return "Every place is taken. A bug gets in only by displacing another."
  }

  "{listing.bugs.size} of {listing.places.with_noun("place", "places")} taken, with room for {free} more."
}

// Each move is a bug's number, and that of the bug that it goes above.
fn after_moves(saved: [Summary], moves: [(Int, Int?)]) -> List<Summary> {
  var bugs: List<Summary> = copy saved
  for (number, above) in moves {
    moved = bugs.remove(bugs.find_where(bug => bug.number == number) else continue)
    bugs.insert(bugs.find_where(bug => above == bug.number) else bugs.size, moved)
  }

  bugs
}
