// The ranked list, which has a fixed number of places.
import calls
import ./bug { BugNumber }

pub type Places = Int where 1 <= it <= 20, "Choose from 1 to 20 places."

// The bug that matters most comes first.
pub data ShortList { places: Places = 7, ranked: List<BugNumber> = [] }

pub fn ShortList.has(self, number: BugNumber) -> Bool { @ranked.has(number) }

// The other bugs, in their order.
pub spec fn without(ranked: [BugNumber], number: BugNumber?) -> [BugNumber] {
  ranked.filter(other => number != other)
}

// Puts a bug at `rank`, which counts from 1, or as near to that as it can go. `displaced` has to
// name a listed bug if the list is full, and be none if it isn't.
pub fn ShortList.admit(edit self, number: BugNumber, rank: Int, displaced: BugNumber?) {
  spec was = old @ranked
  spec makes_room = displaced is some(named) and was.has(named)
  claim succeeds
    == (not was.has(number) and if was.size < @places { displaced is none } else { makes_room })
  claim if fails { @ranked == was }
  claim if succeeds {
    every other: BugNumber {
      times = if displaced == other { 0 } else { was.count(it => it == other) }
      @ranked.count(it => it == other) == (if other == number { 1 } else { times })
    }
  }

  // The newcomer lands at its rank, and the others keep their order.
  claim if succeeds { @ranked[min(max(rank, 1), @ranked.size) - 1] == number }
  claim if succeeds { without(@ranked, number) == without(was, displaced) }
  claim @places == old @places and @ranked.size <= max(was.size, @places)

  if @has(number) { fail calls.invalid("#{number} is already on the list.") }
  if displaced is some(loser) {
    @check_can_displace(loser)
    @remove(loser)
  } else if @ranked.size >= @places {
    fail calls.invalid("The list is full now. Choose the bug that this one displaces.")
  }

  @ranked.insert(rank.clamp(1, @ranked.size + 1) - 1, number)
}

fn ShortList.check_can_displace(self, number: BugNumber) {
  if @ranked.size < @places {
    fail calls.invalid("A place has come free, so no bug has to be displaced.")
  }

  if not @has(number) {
    fail calls.invalid("#{number} has already left the list. Choose another bug to displace.")
  }
}

// The bugs below it move up.
pub fn ShortList.remove(edit self, number: BugNumber) {
  claim @ranked == without(old @ranked, number) and @places == old @places

  @ranked.retain(other => other != number)
}

// Moves a bug to just above another, or to the end. That means the same on a screen that's a little
// out of date, where a rank wouldn't.
pub fn ShortList.move(edit self, number: BugNumber, above: BugNumber?) {
  spec was = old @ranked
  claim succeeds == (was.has(number) and was.has(above else number))
  claim if fails or above == number { @ranked == was }
  claim is_permutation(@ranked, was) and @places == old @places
  claim without(@ranked, number) == without(was, number)
  claim if succeeds and above is none { @ranked.last() == number }
  claim if succeeds and above is some(next) and next != number {
    any at in 1..@ranked.size { @ranked[at - 1] == number and @ranked[at] == next }
  }

  from = @position(number)
  gap = if above is some(next) { @position(next) } else { @ranked.size }
  _ = @ranked.remove(from)
  prove without(@ranked, number) == without(was, number)
  @ranked.insert(if gap > from { gap - 1 } else { gap }, number)
}

pub fn ShortList.resize(edit self, places: Places) {
  claim succeeds == (@ranked.size <= places) and @ranked == old @ranked
  claim @places == (if succeeds { places } else { old @places })

  surplus = @ranked.size - places
  if surplus > 0 {
    message = "The list has {@ranked.size} bugs. Fix or archive {surplus} of them first."
    fail calls.invalid(message, field: "places")
  }

  @places = places
}

fn ShortList.position(self, number: BugNumber) -> Int {
  @ranked.find(number) else fail calls.invalid("#{number} has left the list, so nothing was moved.")
}
