// One bug, and the stages that it goes through.

// Bugs are numbered from 1, in the order that they're reported.
pub type BugNumber = Int

// A form shows the message that follows each `where`.
pub type Title = Text
  where not it.is_blank() and it.char_count() <= 120, "Say what's wrong, in up to 120 characters."

pub type Details = Text where it.char_count() <= 5_000, "Keep the details to 5,000 characters."

pub type Impact = annoying | slowing | blocking

// What its reporter wrote.
pub data Report { title: Title, details: Details, impact: Impact = :slowing }

// How many different people have to see an archived bug before it's heard again.
pub type Quorum = Int where 1 <= it <= 20, "Choose from 1 to 20 people."

pub type Reason = Text
  where not it.is_blank() and it.char_count() <= 500, "Give a reason, in up to 500 characters."

pub type Cause =
  | displaced(by: BugNumber)
  | dropped      // It was taken off the list, with nothing admitted in its place.
  | turned_down  // It lost its hearing.

// One stay in the archive. `witnesses` has the id of each person who has seen the bug during it.
pub data Stay { cause: Cause, reason: Reason, witnesses: Set<Text> = Set() }

// In the first three of these, a bug is waiting for a hearing.
pub type Standing =
  | reported
  | recalled(Stay)
  | reopened
  | listed(fixer_id: Text?)
  | archived(Stay)
  | fixed
  | merged  // The State's `keepers` says which bug has its sightings.

pub type Stage = reported | recalled | reopened | listed | archived | fixed | merged

pub table Standing.stage(self) -> Stage {
  :reported    => :reported
  :recalled(_) => :recalled
  :reopened    => :reopened
  :listed(_)   => :listed
  :archived(_) => :archived
  :fixed       => :fixed
  :merged      => :merged
}

pub data Bug {
  report: Report,
  reporter_id: Text,
  standing: Standing = :reported,
  since: Moment,       // when it reached its present stage
  seen_by: Set<Text>,  // everyone who has ever seen it
  sightings: Int = 1,

  // This goes up with each change that could alter a decision about the bug.
  revision: Int = 1,
}

// A bug as someone saw it, when they decided about it.
pub data Version { number: BugNumber, revision: Int }

pub fn Bug.new(report: Report, reporter_id: Text, now: Moment) -> Bug {
  Bug { report, reporter_id, since: now, seen_by: Set.of([reporter_id]) }
}

pub fn Bug.is_waiting(self) -> Bool { @standing is :reported | :recalled(_) | :reopened }

pub fn Bug.move_to(edit self, take standing: Standing, now: Moment) {
  @standing = standing
  @since = now
  @revision += 1
}

pub fn Bug.fixer_id(self) -> Text? {
  if @standing is :listed(fixer_id) { fixer_id } else { none }
}

pub fn Bug.set_fixer(edit self, take fixer_id: Text?) {
  require @standing is :listed(_)

  @standing = :listed(fixer_id)
  @revision += 1
}

pub fn Bug.archive(edit self, cause: Cause, reason: Reason, now: Moment) {
  // No earlier sighting carries over.
  claim @standing == :archived(Stay { cause, reason, witnesses: Set() })

  @move_to(:archived(Stay { cause, reason }), now)
}

pub type Outcome =
  | noted
  | counted
  | counted_before
  | recalled
  | reopened
  | predates_archiving
  | predates_fix

pub fn Bug.add_sighting(
  edit self,
  person_id: Str,
  quorum: Quorum,
  now: Moment,
  given_time: Moment? = none,
) -> Outcome {
  spec is_too_early = given_time is some(time) and time <= old @since

  // Someone who has been counted can't bring a bug any nearer to a hearing.
  claim if old @standing is :archived(was) and was.witnesses.has(person_id) {
    identical(@standing, old @standing)
  }

  claim (result is :recalled)
    == (old @standing is :archived(was)
      and not is_too_early
      and not was.witnesses.has(person_id)
      and was.witnesses.size + 1 >= quorum)

  @sightings += 1
  @seen_by.add(person_id)
  if given_time is some(time) and time <= @since {
    if @standing is :archived(_) { return :predates_archiving }
    if @standing is :fixed { return :predates_fix }
  }

  if @standing is :fixed {
    @move_to(:reopened, now)
    return :reopened
  }

  if edit @standing is :archived(stay) {
    if not stay.witnesses.add(person_id) { return :counted_before }
  } else {
    return :noted
  }

  if @recall_if_due(quorum, now) { :recalled } else { :counted }
}

// Brings an archived bug back if enough people have seen it, and returns whether it did.
pub fn Bug.recall_if_due(edit self, quorum: Quorum, now: Moment) -> Bool {
  :archived(stay) = @standing else return false
  if stay.witnesses.size < quorum { return false }
  @move_to(:recalled(stay), now)
  true
}

// What a merge did to the bug that was kept.
pub type MergeOutcome = stayed | recalled | reopened

// `witnesses` has each person who saw the duplicate after this bug reached its present stage.
pub fn Bug.take_in(
  edit self,
  duplicate: Bug,
  witnesses: Set<Text>,
  quorum: Quorum,
  now: Moment,
) -> MergeOutcome {
  @sightings += duplicate.sightings
  @seen_by.add_all(duplicate.seen_by)
  if @standing is :fixed and not witnesses.is_empty() {
    @move_to(:reopened, now)
    return :reopened
  }

  if edit @standing is :archived(stay) { stay.witnesses.add_all(witnesses) }
  if @recall_if_due(quorum, now) { :recalled } else { :stayed }
}
