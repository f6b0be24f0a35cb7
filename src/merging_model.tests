// Compares the mutations with a plain model of the ticket, in which a merge moves the sightings
// themselves, and everything else is worked out from those.
import calls { Seen }
import server/saved_state
import ./bug { Version }
import ./duplicates
import ./fixing
import ./helpers { titled }
import ./merging
import ./reports
import ./roles { Role }
import ./sightings
import ./state { State }
import ./triage

type Person = ann | bo | cy | di
type Slot = Int where 0 <= it < 5
type MinutesAgo = Int where 0 <= it <= 6

type Step =
  | see(Slot, Person)
  | saw(Slot, Person, MinutesAgo)
  | archive(Slot)
  | fix(Slot)
  | admit(Slot)
  | merge(Slot, Slot)

type Place = waiting | listed | archived | fixed | merged
data Sighting { person: Person, minute: Int }
data Model { place: Place = :waiting, since: Int = 0, seen: List<Sighting>, keeper: Int? = none }

fn Model.people_since(self) -> Int {
  Person.all.count(person => @seen.any(it => it.person == person and it.minute > @since))
}

fn Model.move(edit self, from: [Place], to: Place, minute: Int) -> Bool {
  if not from.has(@place) { return false }
  (@place, @since) = (to, minute)
  true
}

// Returns whether the step is allowed.
fn play_model(edit bugs: List<Model>, step: Step, minute: Int) -> Bool {
  match step {
    :archive(at) => return bugs[at].move([:waiting, :listed], :archived, minute)
    :fix(at) => return bugs[at].move([:waiting, :listed], :fixed, minute)
    :admit(at) => return bugs[at].move([:waiting], :listed, minute)
    :see(at, _) | :saw(at, _, _) if bugs[at].place is :merged => return false
    :see(at, person) => bugs[at].seen.push(Sighting { person, minute })
    :saw(at, person, ago) => bugs[at].seen.push(Sighting { person, minute: minute - ago })
    :merge(at, into) => {
      if at == into or bugs[into].place is :merged { return false }
      if bugs[at].place is :listed and bugs[into].place is not :listed { return false }
      if not bugs[at].move([:waiting, :listed, :archived], :merged, minute) { return false }
      moved = replace(edit bugs[at].seen, [])
      bugs[into].seen.append(moved)
      bugs[at].keeper = into
    }
  }

  for edit bug in bugs {
    if bug.people_since() >= 3 { _ = bug.move([:archived], :waiting, minute) }
    if bug.people_since() >= 1 { _ = bug.move([:fixed], :waiting, minute) }
  }

  true
}

fn time_at(minute: Int) -> Moment { Moment.epoch() + 1m * minute }

fn as_now(db: State, at: Slot) -> Seen<Version> {
  Seen.of(Version {
    number: at + 1,
    revision: db.bugs.get(at + 1)?.revision else panic("reported"),
  })
}

fn play_real(edit db: State, step: Step, minute: Int) {
  person = if step is :see(_, who) | :saw(_, who, _) { who } else { Person.ann }
  var tx = saved_state.fake_tx(person.name, time_at(minute), Role.triager.rank())
  match step {
    :see(at, _) => _ = sightings.add(edit db, edit tx, as_now(db, at), "", none)
    :saw(at, _, ago) =>
      _ = sightings.add(edit db, edit tx, as_now(db, at), "", time_at(minute - ago))
    :archive(at) => triage.archive(edit db, edit tx, as_now(db, at), "Rare")
    :fix(at) => fixing.mark_fixed(edit db, edit tx, as_now(db, at))
    :admit(at) => triage.admit(edit db, edit tx, as_now(db, at), 1, none)
    :merge(at, into) => _ = merging.merge(edit db, edit tx, as_now(db, at), as_now(db, into).value)
  }
}

test "stages, counts and totals agree with the model, through any merges" (steps: List<Step>) {
  var db = State {}, bugs = List<Model>()
  for at in 0..5 {
    person = Person.all[at % 4]
    var tx = saved_state.fake_tx(person.name, time_at(0), Role.member.rank())
    _ = reports.add(edit db, edit tx, titled("Crash"))
    bugs.push(Model { seen: [Sighting { person, minute: 0 }] })
  }

  for done, step in steps {
    if play_model(edit bugs, step, done + 1) {
      play_real(edit db, step, done + 1)
    } else {
      expect play_real(edit db, step, done + 1) fails _
    }

    for at, model in bugs {
      bug = db.bugs.get(at + 1) else panic("reported")
      stage: Str = if bug.is_waiting() { "waiting" } else { bug.standing.stage().name }
      expect stage == model.place.name and bug.since == time_at(model.since)
      if bug.standing is :archived(stay) { expect stay.witnesses.size == model.people_since() }

      var keeper = at
      while bugs[keeper].keeper is some(next) { keeper = next }
      expect duplicates.keeper_of(db, at + 1) == keeper + 1
      if keeper == at {
        expect bug.sightings == model.seen.size
        expect bug.seen_by == Set.of(model.seen.map(it => Text(it.person.name)))
      }
    }
  }
}
