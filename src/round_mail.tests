import calls { Seen }
import tasks
import server/scenarios { checkpoint, wait }
import ./account { joined }
import ./closing { close_round }
import ./main { play }
import ./people { choose_side, invited }
import ./projects { advertise, withdraw_project }
import ./rounds { day, latest_round }
import ./school { contested_school, count_mail_to, listed_school, last_mail_to }

test "everyone in the round is told once that it has closed, and not their result" with scenarios {
  play(() => {
    (school, _) = (contested_school(), joined("flo"))
    since = checkpoint()
    close_round(school.coordinator)
    wait(1m)
    for name in school.people.keys() {
      expect count_mail_to(name, since) == 1
      expect last_mail_to(name, since)
        == "The round has closed. Sign in to see your result: https://app.example"
    }

    expect count_mail_to("flo", since) == 0
  })
}

test "however many lock at once, each supervisor with a project on offer gets one link"
    with scenarios {
  play(() => {
    school = listed_school(:listing)
    (coordinator, (fermi, _), (gone, gone_id)) =
      (school.coordinator, invited("fermi", :supervisor), invited("gone", :supervisor))
    withdraw_project(fermi, advertise(fermi, "Pile"))
    _ = (advertise(gone, "N-rays"), invited("idle", :supervisor))
    choose_side(coordinator, gone_id, :student)

    since = checkpoint()
    locking = Server.rounds.lock(Seen.of(latest_round(coordinator)), day("2027-03-26"))
    expect tasks.map_index(3, _ => coordinator.post_call(locking).status()).sorted()
      == [200, 400, 400]
    wait(1m)
    for name in ["curie", "bohr", "dirac"] {
      expect count_mail_to(name, since) == 1
      expect last_mail_to(name, since)
        == "Students' lists are locked. Sign in to see who has applied, and to rank them: https://app.example/students"
    }

    for name in ["fermi", "gone", "idle", "ann", "di", "admin"] {
      expect count_mail_to(name, since) == 0
    }
  })
}
