// One line of a bug's history.
import ./bug { BugNumber, Cause, MergeOutcome, Outcome, Reason, Report }

pub type Note = Text where it.char_count() <= 1_000, "Keep the note to 1,000 characters."

pub type Deed =
  | reported
  | corrected(earlier: Report)
  | sighted(note: Note, outcome: Outcome)
  | admitted(displacing: BugNumber?)
  | archived(cause: Cause, reason: Reason)
  | lowered_quorum(to: Int)  // which brought this bug back
  | taken_on
  | released
  | fixed
  | merged(into: BugNumber)
  | took_in(duplicate: BugNumber, outcome: MergeOutcome)

pub data Event {
  actor_id: Text,
  at: Moment,  // when the line was added
  deed: Deed,
  given_time: Moment? = none,  // when a sighting was made, if the person said
}

// Whether the board tells the whole team. A displacement is told once, as the loser's event, and a
// merge as the kept bug's.
pub table Deed.is_news(self) -> Bool {
  :sighted(_, :noted | :counted | :counted_before | :predates_archiving | :predates_fix) => false
  :corrected(_) or :admitted(some(_)) or :merged(_) => false
  _ => true
}
