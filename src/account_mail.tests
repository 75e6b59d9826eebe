import server/scenarios { anonymous, checkpoint, start, wait }
import ./account
import ./closing { close_round }
import ./main { play }
import ./people { Invitee }
import ./reminders
import ./reset
import ./rounds { lock_lists }
import ./school { listed_school }

test "whichever mail setting is wrong, nobody is told that an email is coming" with scenarios {
  play(() => {
    (coordinator, visitor, since) = (listed_school(:listing).coordinator, anonymous(), checkpoint())
    start([
      each(
        "SITE_URL=",
        "SITE_URL=a site",
        "SMTP=",
        "MAIL_FROM=",
        "MAIL_FROM=app",
        "SMTP_LOGIN=app",
      ),
    ])

    eve = Invitee { name: "Eve", email: "eve@example.com" }
    for reply in [
      coordinator.post_call(Server.people.invite([eve], :student)),
      coordinator.post_call(Server.reminders.send(1)),
      visitor.post_call(Server.account.join("Flo", "flo@example.com", "a-password", none)),
      visitor.post_call(Server.reset.send_link("ann@example.com")),
    ] {
      expect reply.status() == 403 and reply.contains("This site can't send email yet.")
    }

    lock_lists(coordinator)
    close_round(coordinator)
    wait(1m)
    expect since.outgoing_calls("MAIL").is_empty()
  })
}
