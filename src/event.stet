// One line of a bug's history.
import ./bug { BugNumber, Cause, Outcome, Reason, Report }

pub type Note = Text where it.char_count() <= 1_000, "Keep the note to 1,000 characters."

pub type Deed =
  | reported
  | corrected(earlier: Report)
  | sighted(note: Note, outcome: Outcome)
  | admitted(displacing: BugNumber?)
  | archived(cause: Cause, reason: Reason)
  | lowered_quorum(to: Int)  // which brought this bug back
  | taken_on
  | released
  | fixed

pub data Event { actor_id: Text, at: Moment, deed: Deed }

// Whether the board tells the whole team. A displacement is told once, as the loser's event.
pub table Deed.is_news(self) -> Bool {
  :sighted(_, :noted | :counted | :counted_before) => false
  :corrected(_) or :admitted(some(_)) => false
  _                                   => true
}
