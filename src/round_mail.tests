import calls { Seen }
import tasks
import server/scenarios { checkpoint, last_as_reply, wait }
import ./account { joined }
import ./closing { close_round }
import ./main { play }
import ./people { invited }
import ./projects { advertise }
import ./rounds { day, latest_round }
import ./school { contested_school, listed_school }

test "everyone in the round is told once that it has closed, and not their result" with scenarios {
  play(() => {
    (school, _) = (contested_school(), joined("flo"))
    since = checkpoint()
    close_round(school.coordinator)
    wait(1m)
    for name in school.people.keys() {
      mails = since.outgoing_calls("MAIL {name}@example.com")
      expect mails.size == 1
      expect last_as_reply(mails).body.words().list().join(" ")
        == "The round has closed. Sign in to see your result: https://app.example"
    }

    expect since.outgoing_calls("MAIL flo@example.com").is_empty()
  })
}

test "however many lock at once, each supervisor with a project on offer gets one link"
    with scenarios {
  play(() => {
    school = listed_school(:listing)
    (coordinator, (fermi, _), (gone, gone_id)) =
      (school.coordinator, invited("fermi", :supervisor), invited("gone", :supervisor))
    fermi.send(Server.projects.set_withdrawn(advertise(fermi, "Pile"), true))
    _ = (advertise(gone, "N-rays"), invited("idle", :supervisor))
    coordinator.send(Server.people.set_side(gone_id, :student))

    since = checkpoint()
    locking = Server.rounds.lock(Seen.of(latest_round(coordinator)), day("2027-03-26"))
    expect tasks.map_index(3, _ => coordinator.post_call(locking).status()).sorted()
      == [200, 400, 400]
    wait(1m)
    for name in ["curie", "bohr", "dirac"] {
      mails = since.outgoing_calls("MAIL {name}@example.com")
      expect mails.size == 1
      expect last_as_reply(mails).body.words().list().join(" ")
        == "Students' lists are locked. Sign in to see who has applied, and to rank them: https://app.example/students"
    }

    for name in ["fermi", "gone", "idle", "ann", "di", "admin"] {
      expect since.outgoing_calls("MAIL {name}@example.com").is_empty()
    }
  })
}
