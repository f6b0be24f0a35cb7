// One bug, as it's saved.

// Bugs are numbered from 1, in the order that they're reported.
pub type BugNumber = Int

// A form shows the message that follows each `where`.
pub type Title = Text
  where not it.is_blank() and it.char_count() <= 120, "Say what's wrong, in up to 120 characters."

pub type Details = Text where it.char_count() <= 5_000, "Keep the details to 5,000 characters."

pub type Impact = annoying | slowing | blocking

// What its reporter wrote.
pub data Report { title: Title, details: Details, impact: Impact }

pub data Bug { report: Report, reporter_id: Text }
