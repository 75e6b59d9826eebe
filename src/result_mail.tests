import server/scenarios { checkpoint, last_as_reply, wait }
import ./account { joined }
import ./closing { close_round }
import ./main { play }
import ./school { ranked_school }

test "everyone in the round is told once that it has closed, and not their result" with scenarios {
  play(() => {
    (school, _) = (ranked_school(), joined("flo"))
    since = checkpoint()
    close_round(school.coordinator)
    wait(1m)
    for name in school.people.keys() {
      mails = since.outgoing_calls("MAIL {name}@example.com")
      expect mails.size == 1
      expect last_as_reply(mails).body.words().list().join(" ")
        == "The round has closed. Sign in to see your result: https://app.example"
    }

    expect since.outgoing_calls("MAIL flo@example.com").is_empty()
  })
}
