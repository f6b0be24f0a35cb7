// One line of a bug's history.
import ./bug { Outcome }

pub type Note = Text where it.char_count() <= 1_000, "Keep the note to 1,000 characters."

pub type Deed = reported | sighted(note: Note, outcome: Outcome)

pub data Event { actor_id: Text, at: Moment, deed: Deed }
