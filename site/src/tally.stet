// How near an archived bug is to another hearing.
import avatar { Avatar }
import ../../src/bug { Cause }
import ../../src/summaries { StaySummary }

// A seat for each person who is needed, which is filled once they've seen the bug.
pub view Tally(stay: StaySummary) {
  <span class="tally">
    for seat in 0..stay.quorum {
      if stay.witnesses.get(seat) is some(name) {
        <Avatar class="seat" name={name} data-tip={name}/>
      } else {
        <span class="seat vacant"></span>
      }
    }
    <span class="count">"{stay.witnesses.size} of {stay.quorum}"</span>
    if stay.has_counted_me { <span class="badge success">"You've been counted"</span> }
  </span>
}

pub view CauseText(cause: Cause) {
  match cause {
    :displaced(winner) => <span>"Displaced by " <a href="/bugs/{winner}">"#{winner}"</a></span>
    :dropped => "Taken off the list"
    :turned_down => "Turned down"
  }
}

pub view StayPanel(stay: StaySummary) {
  live missing = stay.quorum - stay.witnesses.size

  <div>
    <p class="muted"><CauseText cause={stay.cause}/></p>
    <p class="written">{stay.reason}</p>
  </div>
  <Tally stay={stay}/>
  <p class="prospect muted">
    "It's heard again once {@missing.with_noun("more person runs", "more people run")} into it."
    if not stay.witnesses.is_empty() { " Counted so far: {stay.witnesses.join(", ")}." }
  </p>
}
