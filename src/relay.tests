// Reminders through a relay that behaves as hosted ones do, which Stet's own fake can't.
import net
import streams
import tasks
import server/scenarios { becomes_true, kill, start, stored_rows, wait }
import ./closing { close_round }
import ./main { play_beside }
import ./people { Invitee }
import ./reminders
import ./school { listed_school, School }

type Step = greeting | recipient | end_of_mail

// The relay gives this reply to the next `times` mails that reach the step.
data Trouble { step: Step, reply: Text, times: Int }

type Mailroom {
  max_connections: Int = 3,
  trouble: Trouble? = none,
  connections: Int = 0,
  arrived: List<(Text, Text)> = [],
}

shared port Relay = Mailroom { behave, admit, hang_up, refusal_at, accept, recipients }

fn Mailroom.behave(edit self, max_connections: Int, take trouble: Trouble?) {
  @max_connections = max_connections
  @trouble = trouble
}

fn Mailroom.refusal_at(edit self, step: Step) -> Text? {
  if edit @trouble is some(trouble) and trouble.step == step and trouble.times > 0 {
    trouble.times -= 1
    return "{trouble.reply}\r\n"
  }

  none
}

fn Mailroom.admit(edit self) -> Bool {
  if @connections >= @max_connections { return false }
  @connections += 1
  true
}

fn Mailroom.hang_up(edit self) { @connections -= 1 }
fn Mailroom.accept(edit self, name: Str, subject: Str) { @arrived.push((name, subject)) }

// Has a name for each mail whose subject starts like this.
fn Mailroom.recipients(self, subject: Str) -> List<Text> {
  @arrived.filter(it => it.1.starts_with(subject)).map(it => it.0).sorted()
}

fn serve() {
  listener = net.listen("127.0.0.1", 2525) catch e { panic("{e}") }
  tasks.workers(
    () => listener.next_client(),
    client => {
      if Relay.admit() {
        converse(client) catch _ {}
        Relay.hang_up()
      } else {
        client.add("421 4.3.2 Too many concurrent connections\r\n") catch _ {}
      }
    },
  )
}

fn converse(client: net.Conn) {
  var lines = streams.LineReader.new_fail_fast(1_000), name = "", subject = "", is_in_mail = false
  if Relay.refusal_at(:greeting) is some(reply) { return client.add(reply) }
  client.add("220 Ready\r\n")
  while client.next_line(edit lines) {
    line = lines.line().utf8_lossy()
    if is_in_mail and line == "." {
      _ = tasks.sleep(300ms)
      if Relay.refusal_at(:end_of_mail) is some(reply) { return client.add(reply) }
      Relay.accept(name, subject)
      client.add("250 Accepted\r\n")
      is_in_mail = false
    } else if is_in_mail {
      if line.strip_prefix("Subject: ") is some(text) { subject = text }
    } else if line == "DATA" {
      client.add("354 Go on\r\n")
      is_in_mail = true
    } else if line == "QUIT" {
      return client.add("221 Bye\r\n")
    } else if line.strip_prefix("RCPT TO:<") is some(address) {
      name = address.cut('@').0
      client.add(Relay.refusal_at(:recipient) else "250 OK\r\n")
    } else {
      client.add("250 OK\r\n")
    }
  }
}

// Adds students who have no list to the listed school, and switches to this relay.
// Returns the school, and who owes something.
fn crowded_school(more: Int) -> (School, List<Text>) {
  school = listed_school(:single)
  names = List.filled_by(more, n => "student{n}")
  invitees = names.map(name => Invitee { name, email: "{name}@example.com" })
  school.coordinator.send(Server.people.invite(invitees, :student))
  wait(1m)
  start(["SMTP=127.0.0.1:2525"])
  (school, (names + ["bohr", "di", "dirac"]).sorted())
}

test "200 reminders get through a relay that takes three connections, within two minutes"
    with scenarios, Relay = Mailroom {} {
  play_beside(serve, () => {
    (school, owing) = crowded_school(200)
    _ = school.coordinator.send(Server.reminders.send(1))
    wait(2m)
    expect Relay.recipients("Reminder").size == owing.size
    wait(20m)
    expect Relay.recipients("Reminder") == owing
  })
}

// Returns how long it takes for that many mails with the subject to arrive.
fn time_to_deliver(subject: Str, count: Int) -> Duration {
  started = Clock.monotonic()
  expect becomes_true(30m, () => Relay.recipients(subject).size >= count)
  Clock.monotonic() - started
}

test "however a relay holds mail back, reminders arrive once each, about as fast as results"
    with scenarios, Relay = Mailroom {} {
  set_time_limit(3m)
  play_beside(serve, () => {
    (school, owing) = crowded_school(30)
    max_connections = each(1, 3, 100)
    trouble: Trouble? = if each(false, true) {
      Trouble {
        step: each(Step.all),
        reply: each("421 4.7.0 Slow down", "451 4.3.0 Try again later"),
        times: 10,
      }
    } else {
      none
    }

    Relay.behave(max_connections, trouble)
    _ = school.coordinator.send(Server.reminders.send(1))
    for_reminders = time_to_deliver("Reminder", owing.size)
    wait(20m)
    expect Relay.recipients("Reminder") == owing

    Relay.behave(max_connections, trouble)
    close_round(school.coordinator)
    for_results = time_to_deliver("Thesis places", owing.size + 4)  // Ann, bo, cy and curie
    expect for_reminders <= for_results * 2 + 5s
  })
}

test "a reminder that the relay refuses for good isn't tried again, and holds up no other"
    with scenarios, Relay = Mailroom {} {
  play_beside(serve, () => {
    (school, _) = crowded_school(0)
    (step, reply) = each(
      (Step.recipient, "550 5.1.1 No such user"),
      (Step.end_of_mail, "552 5.3.4 Message too big"),
    )
    Relay.behave(3, Trouble { step, reply, times: 1 })
    _ = school.coordinator.send(Server.reminders.send(1))
    for time in [5s, 20m] {
      wait(time)
      expect Relay.recipients("Reminder").size == 2
    }

    expect stored_rows("handed_over").is_empty()
  })
}

// The relay takes any mail that it has seen all of, so none is lost either.
test "everyone gets one reminder, even if the server is killed while the relay is taking them"
    with scenarios, Relay = Mailroom {} {
  play_beside(serve, () => {
    (school, owing) = crowded_school(30)
    _ = school.coordinator.send(Server.reminders.send(1))
    wait(150ms)
    expect stored_rows("handed_over").size == 3
    kill()
    start([])
    wait(1m)
    expect Relay.recipients("Reminder") == owing and stored_rows("handed_over").is_empty()
  })
}
