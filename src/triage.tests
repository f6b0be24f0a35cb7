// These call the server directly, as anyone who is signed in could.
import tasks
import server/scenarios { kill, start }
import ./helpers {
  admission, admit_last, as_seen, fill, joined, ranked, report, see, send_to_archive, signed_in,
  summary, triager,
}
import ./main { play }

test "a full list admits a bug only in place of one that's named" with scenarios {
  play(() => {
    tia = triager("tia")
    fill(tia, listed: 7, waiting: 1)
    expect admit_last(tia, 8) fails e and e.message.starts_with("The list is full now.")
    admit_last(tia, 8, loser: 3)
    kill()
    start([])
    expect ranked(tia) == [1, 2, 4, 5, 6, 7, 8] and summary(tia, 8).rank == 7
    expect summary(tia, 3).stay is some(stay)
      and stay.cause == :displaced(8)
      and stay.reason == "Rare"
  })
}

test "of three triagers who go for the last place at once, one gets it" with scenarios {
  play(() => {
    triagers = ["tia", "uma", "val"].map(triager)
    fill(triagers[0], listed: 6, waiting: 3)
    admissions = [7, 8, 9].map(number => admission(triagers[0], number))
    replies =
      simulate(only: [], () => tasks.map_index(3, i => triagers[i].post_call(admissions[i])))
    expect replies.count(reply => reply.status() == 200) == 1
    expect replies.count(reply => reply.contains("The list is full now.")) == 2
    expect ranked(triagers[0]).size == 7
  })
}

test "two triagers who displace at once both succeed only if they name different bugs"
    with scenarios {
  play(() => {
    triagers = ["tia", "uma"].map(triager)
    fill(triagers[0], listed: 7, waiting: 2)
    second_loser = each(1, 2)
    admissions = [admission(triagers[0], 8, loser: 1), admission(triagers[1], 9, second_loser)]
    replies =
      simulate(only: [], () => tasks.map_index(2, i => triagers[i].post_call(admissions[i])))
    after = ranked(triagers[0]).sorted()
    if second_loser == 2 {
      expect after == [3, 4, 5, 6, 7, 8, 9]
    } else {
      expect replies.count(reply => reply.contains("#1 has already left the list.")) == 1
      expect after == [2, 3, 4, 5, 6, 7, if replies[0].status() == 200 { 8 } else { 9 }]
    }
  })
}

test "a displacement is saved whole and once, even if the server crashes or its disk fails"
    with scenarios {
  play(() => {
    admin = signed_in("admin")
    fill(admin, listed: 7, waiting: 1)
    (same_call, call) = (admin.with_header("idempotency-key", "k1"), admission(admin, 8, loser: 1))
    _ = simulate(() => same_call.post_call(call))
    same_call.send(call)
    expect ranked(admin) == [2, 3, 4, 5, 6, 7, 8] and summary(admin, 1).stage is :archived
    expect admin.send(Server.history.of_bug(1, none)).entries.size == 3
  })
}

test "a member can't admit, archive or rank a bug, and isn't offered that" with scenarios {
  play(() => {
    ann = joined("ann")
    fill(signed_in("admin"), listed: 2, waiting: 1)
    expect summary(ann, 3).allowed.is_empty()
    expect admit_last(ann, 3) fails e and e.message == "Only a triager can admit a bug to the list."
    expect send_to_archive(ann, 1) fails e and e.message == "Only a triager can archive a bug."
    expect ann.send(Server.triage.move(2, 1)) fails e
      and e.message == "Only a triager can rank the list."
  })
}

test "not even an admin can admit a bug from the archive, or archive it again" with scenarios {
  play(() => {
    admin = signed_in("admin")
    send_to_archive(admin, report(admin, "Crash"))
    refusal = "#1 is in the archive, and only sightings can bring it back."
    expect admit_last(admin, 1) fails e and e.message == refusal
    expect send_to_archive(admin, 1) fails e and e.message == refusal
  })
}

test "a decision from an earlier hearing is refused, but a new sighting stops none" with scenarios {
  play(() => {
    tia = triager("tia")
    fill(tia, listed: 0, waiting: 2)
    (late_first, late_second) = (admission(tia, 1), admission(tia, 2))
    send_to_archive(tia, 1)
    for name in ["ann", "bo", "cy"] { see(joined(name), 1) }
    expect tia.send(late_first) fails e
      and e.message.starts_with("#1 has changed since you saw it.")
    see(tia, 2)
    tia.send(late_second)
  })
}

test "a bug isn't displaced or archived for a reason that shows as nothing" with scenarios {
  play(() => {
    tia = triager("tia")
    fill(tia, listed: 7, waiting: 1)
    displacement = Displacement { loser: as_seen(tia, 1).value, reason: "\u{200e}" }
    expect tia.send(Server.triage.admit(as_seen(tia, 8), 1, displacement)) fails e
      and e.message == "Give a reason that the team can read."
    expect send_to_archive(tia, 2, "\u{3164} \u{2800}") fails e
      and e.message == "Give a reason that the team can read."
    expect ranked(tia) == [1, 2, 3, 4, 5, 6, 7]
  })
}

test "an object replacement character is no reason by itself, but may be part of one"
    with scenarios {
  play(() => {
    (tia, refusal) = (triager("tia"), "Give a reason that the team can read.")
    fill(tia, listed: 7, waiting: 1)
    blank = Displacement { loser: as_seen(tia, 1).value, reason: "\u{fffc}" }
    expect tia.send(Server.triage.admit(as_seen(tia, 8), 7, blank)) fails e and e.message == refusal
    expect send_to_archive(tia, 8, "\u{fffc} \u{fffc}") fails e and e.message == refusal
    expect ranked(tia) == [1, 2, 3, 4, 5, 6, 7]

    readable = Displacement { ..blank, reason: "Rare\u{fffc}" }
    tia.send(Server.triage.admit(as_seen(tia, 8), 7, readable))
    expect ranked(tia) == [2, 3, 4, 5, 6, 7, 8] and summary(tia, 1).stay?.reason == "Rare\u{fffc}"
  })
}
