// Sightings for which the person says when they ran into the bug.
import time
import server/scenarios { TestClient, kill, start, wait }
import ./account { joined }
import ./bug { BugNumber, Outcome }
import ./history { Entry }
import ./main { play }
import ./merging { totals }
import ./reports { report }
import ./sightings
import ./triage { as_seen }

// Reads a time such as "2027-03-02T14:30:00".
pub fn utc(text: Str) -> Moment { time.parse("{text}Z") else panic("not a time") }

pub fn see_at(member: TestClient, number: BugNumber, given_time: Moment) -> ignorable Outcome {
  member.send(Server.sightings.add(as_seen(member, number), "", given_time))
}

fn lines(member: TestClient, number: BugNumber) -> List<Entry> {
  member.send(Server.history.of_bug(number, none)).entries
}

fn wait_until(text: Str) { wait(utc(text) - Clock.now()) }

test "the server takes a time from the last 90 days, saves it as given, and refuses any other"
    with scenarios {
  play(() => {
    (ann, cy) = (joined("ann"), joined("cy"))
    report(ann, "Crash")
    wait_until("2027-03-04T10:00:30")
    for ahead in ["2027-03-04T10:01:00", "9999-12-31T23:59:00"] {
      expect see_at(cy, 1, utc(ahead)) fails e and e.message == "That time hasn't come yet."
    }

    for too_old in ["2026-12-04T10:00:00", "0001-01-01T00:00:00"] {
      expect see_at(cy, 1, utc(too_old)) fails e
        and e.message == "Give a time within the last 90 days."
    }

    expect totals(ann, 1) == (1, 1) and lines(ann, 1).size == 1

    (latest, earliest) = (utc("2027-03-04T10:00:00"), utc("2026-12-04T10:01:00"))
    for given_time in [latest, earliest] { expect see_at(cy, 1, given_time) is :noted }
    kill()
    start([])
    expect lines(ann, 1).map(line => line.given_time) == [some(earliest), some(latest), none]
    expect totals(ann, 1) == (3, 2)
  })
}
