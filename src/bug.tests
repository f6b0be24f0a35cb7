// Everything here happens at the same moment, so nothing can be going by the clock.
const now = Moment.epoch()

fn new_bug() -> Bug {
  Bug(Report { title: "Crash", details: "", impact: :blocking }, "ann", now)
}

test "only different people, since the latest displacement, bring a bug back" {
  var bug = new_bug()
  expect bug.add_sighting("bo", 2, now) is :noted
  bug.archive(:displaced(2), "Rare", now)
  expect bug.add_sighting("bo", 2, now) is :counted
  expect bug.add_sighting("bo", 2, now) is :counted_before
  expect bug.add_sighting("ann", 2, now) is :recalled

  bug.archive(:turned_down, "Still rare", now)
  expect bug.add_sighting("cy", 2, now) is :counted
  expect bug.add_sighting("bo", 2, now) is :recalled
  expect bug.sightings == 7 and bug.seen_by.size == 3
}

test "a sighting reopens a fixed bug" {
  var bug = new_bug()
  bug.move_to(:fixed, now)
  expect bug.add_sighting("bo", 3, now) is :reopened and bug.is_waiting()
}

type Person = ann | bo | cy | di
type Step = see(Person) | displace
type SmallQuorum = Int where 1 <= it <= 4

// The brief's rule, worked out from the whole story. It's none if the bug was never displaced.
fn people_since_displacement(story: [Step]) -> Int? {
  latest = try story.find_last_where(step => step is :displace)
  Person.all.count(person => story[latest..].has(:see(person)))
}

test "a bug's count agrees with one made from its whole story" (
  story: List<Step>,
  quorum: SmallQuorum,
) {
  var bug = new_bug()
  for at, step in story {
    match step {
      :see(person) => _ = bug.add_sighting(person.name, quorum, now)
      :displace => bug.archive(:dropped, "Rare", now)
    }

    match people_since_displacement(story[..at + 1]) {
      none => expect bug.standing is :reported
      some(people) if people >= quorum => expect bug.standing is :recalled(_)
      some(people) => expect bug.standing is :archived(stay) and stay.witnesses.size == people
    }
  }
}
