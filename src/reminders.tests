// Who is reminded, and what they're sent.
import calls { Edit }
import tasks
import test_tabs { BrowserTab, css }
import server/scenarios {
  Checkpoint, becomes_true, checkpoint, PeerResponse, set_peer, start, wait,
}
import ./applicants { applicants_on }
import ./closing { close_round }
import ./main { play }
import ./projects { choose_load }
import ./rounds { lock_lists, schedule }
import ./school { listed_school, listed_school_after_closing, last_mail_to, School }
import ./state { Side }
import ./choices
import ./people
import ./rankings

with scenarios

fn names(reminders: Reminders) -> Text { reminders.named.map(it => it.name).sorted().join(" ") }

// Has a name for each reminder that has arrived.
fn mailed(since: Checkpoint) -> Text {
  wait(1m)
  since.outgoing_calls("MAIL")
    .filter(it => it.header("subject").starts_with("Reminder"))
    .map(it => Text(it.text.words().list()[1].cut('@').0))
    .sorted()
    .join(" ")
}

// Sends reminders, and returns whom the coordinator is told of. Just they and `unnamed` get one.
fn reminded(school: School, round: Int = 1, unnamed: [Text] = []) -> Text {
  since = checkpoint()
  shown = school.coordinator.send(Server.reminders.preview(round))
  expect school.coordinator.send(Server.reminders.send(round)) == shown
  expect mailed(since) == (shown.named.map(it => it.name) + unnamed).sorted().join(" ")
  names(shown)
}

test "a reminder has the round's title and date, what's missing and a link" {
  play(() => {
    (school, since) = (listed_school(:single), checkpoint())
    expect reminded(school) == "bohr di dirac"
    expect last_mail_to("di", since)
      == "You haven't listed any project that's on offer in “Spring theses”. The due date is March 19, 2027. Sign in to make your list: https://app.example/projects"
    for name in ["bohr", "dirac"] {
      expect last_mail_to(name, since)
        == "You haven't ranked any students in “Spring theses”. The due date is March 19, 2027. Sign in to rank them: https://app.example/students"
    }
  })
}

test "a student who empties their list is reminded, and one who is disabled isn't" {
  play(() => {
    school = listed_school(:single)
    school.people["cy"].send(Server.choices.change(1, :remove(school.ids["Atoms"])))
    school.disable("di")
    expect reminded(school, unnamed: ["curie"]) == "bohr cy dirac"
  })
}

// Cy has listed only Atoms, and ann has listed Radium too.
test "a student who has listed only withdrawn projects is reminded, but isn't named" {
  play(() => {
    school = listed_school(:listing)
    has_left = each(false, true)
    if has_left { school.set_side("bohr", none) } else { school.withdraw("Atoms") }

    since = checkpoint()
    sent = school.coordinator.send(Server.reminders.send(1))
    expect names(sent) == "di" and sent.may_be_other_students and mailed(since) == "cy di"
    expect last_mail_to("cy", since) == last_mail_to("di", since)

    lock_lists(school.coordinator)
    expect reminded(school, unnamed: ["curie"]) == ""
    expect not school.coordinator.send(Server.reminders.preview(1)).may_be_other_students
  })
}

test "with two stages, students are reminded before the lock and supervisors after it" {
  play(() => {
    school = listed_school(:listing)
    expect reminded(school) == "di"
    lock_lists(school.coordinator, due: "2027-04-02")
    since = checkpoint()
    expect reminded(school, unnamed: ["curie"]) == "bohr"
    expect last_mail_to("bohr", since).contains("The due date is April 2, 2027.")
  })
}

test "a coordinator who supervises is shown only her own applicants, and isn't named"
    with test_tabs {
  play(() => {
    school = listed_school(:listing)
    school.coordinator.send(Server.people.set_role(school.ids["curie"], :coordinator))
    curie = school.people["curie"]
    lock_lists(curie)
    tab = curie.open_tab("/students")
    expect applicants_on(tab) == "ann Radium bo Polonium Radium"
    tab.click("Round")
    expect tab.texts(css(".supervisors tbody td:nth-child(1), .supervisors tbody td:nth-child(5)"))
      == ["bohr", "2", "curie", "2", "dirac", "0"]
    expect reminded(School { ..school, coordinator: curie }, unnamed: ["curie"]) == "bohr"
  })
}

// Bohr ranks bo, who hasn't applied to him, and cy, who has. Dirac has no applicants.
test "after the lock, a ranking stops counting when its last applicant does" {
  play(() => {
    school = listed_school(:listing)
    school.hand_in("curie", ["ann", "bo"])
    school.hand_in("bohr", ["bo", "cy"])
    school.hand_in("dirac", ["di", "bo"])
    lock_lists(school.coordinator)
    expect reminded(school) == ""
    school.set_side("cy", none)
    expect reminded(school, unnamed: ["bohr"]) == ""

    // Bo is then curie's only applicant.
    curie = school.people["curie"]
    curie.send(Server.rankings.change(1, :remove(school.ids["bo"])))
    school.withdraw("Radium")
    expect reminded(school, unnamed: ["bohr", "curie"]) == ""
    choose_load(curie, 0)
    expect reminded(school, unnamed: ["bohr"]) == ""
  })
}

test "a follow-up reminds no student who has a place, and no supervisor who has no room" {
  play(() => {
    var school = listed_school_after_closing(:single)
    school.follow_up()
    since = checkpoint()
    expect reminded(school, round: 2) == "ann curie di dirac"
    expect last_mail_to("ann", since).contains("“Second chance”")
  })
}

test "only a coordinator asks about reminders or sends them, and only for an open round" {
  play(() => {
    var school = listed_school(:single)
    since = checkpoint()
    (asking, sending) = (Server.reminders.preview(1), Server.reminders.send(1))
    for call in [copy asking, copy sending] {
      for name in ["curie", "ann"] {
        expect school.people[name].send(call) fails e and e.kind is :forbidden
      }
    }

    expect school.coordinator.send(Server.reminders.send(2)) fails e and e.kind is :not_found
    close_round(school.coordinator)
    if each(false, true) { school.follow_up() }
    for call in [asking, sending] {
      expect school.coordinator.send(call) fails e and e.message == "That round has already closed."
    }

    expect mailed(since) == ""
  })
}

test "sendings at the same time each email just those whom they count" {
  play(() => {
    (school, since) = (listed_school(:single), checkpoint())
    told = tasks.map_index(3, turn => {
      if turn != 1 {
        return school.coordinator.send(Server.reminders.send(1)).named
      }

      school.hand_in("di", ["Sea"])
      []
    })

    everyone = told[0] + told[2]
    expect everyone.count(it => it.name == "bohr") == 2
    expect mailed(since) == everyone.map(it => it.name).sorted().join(" ")
  })
}

// ## Mail that's held up

test "reminders are refused while the site can't send mail, and don't go out later" with test_tabs {
  play(() => {
    (school, since) = (listed_school(:single), checkpoint())
    start(["SITE_URL="])
    tab = school.coordinator.open_tab("/round")
    expect ask(tab) == "bohr di dirac"
    tab.click("Send the emails")
    expect tab.is_visible("This site can't send email yet.")
    expect not tab.has_text(css("body"), "Reminded")

    start(["SITE_URL=https://app.example"])
    wait(20m)
    expect mailed(since) == ""
    expect reminded(school) == "bohr di dirac"
  })
}

test "a reminder waits for the relay, and is dropped if it can no longer be acted on" {
  play(() => {
    school = listed_school(:single)
    (coordinator, since) = (school.coordinator, checkpoint())
    set_peer("smtp", :down)
    _ = coordinator.send(Server.reminders.send(1))
    wait(20m)
    (meanwhile, arrived) = each(("nothing", "bohr di dirac"), ("sides", "dirac"), ("closing", ""))
    if meanwhile == "closing" { close_round(coordinator) }
    if meanwhile == "sides" {
      school.set_side("bohr", :student)
      school.set_side("di", each(none, some(Side.supervisor)))
    }

    set_peer("smtp", :ok)
    wait(20m)
    expect mailed(since) == arrived
  })
}

test "a reminder waits for as long as the relay is down, even across a restart" {
  play(() => {
    (school, since) = (listed_school(:single), checkpoint())
    set_peer("smtp", :down)
    _ = school.coordinator.send(Server.reminders.send(1))
    wait(100h, jumps: 10)
    start([])
    wait(1h, jumps: 10)
    set_peer("smtp", :ok)
    wait(5m)
    expect mailed(since) == "bohr di dirac"
  })
}

test "a reminder that's held up has the round's title and date as they are when it goes out" {
  play(() => {
    (school, since) = (listed_school(:single), checkpoint())
    set_peer("smtp", :down)
    _ = school.coordinator.send(Server.reminders.send(1))
    moved = Edit.of(schedule(), schedule(title: "Summer theses", due: "2027-04-02"))
    _ = school.coordinator.send(Server.rounds.reschedule(1, moved))
    set_peer("smtp", :ok)
    wait(20m)
    expect mailed(since) == "bohr di dirac"
    for name in ["bohr", "di", "dirac"] {
      expect last_mail_to(name, since).contains("“Summer theses”. The due date is April 2, 2027.")
    }
  })
}

test "a student's reminder is dropped if lists are locked before it goes out" {
  play(() => {
    (school, since) = (listed_school(:listing), checkpoint())
    set_peer("smtp", :down)
    expect names(school.coordinator.send(Server.reminders.send(1))) == "di"
    lock_lists(school.coordinator)
    _ = school.coordinator.send(Server.reminders.send(1))
    set_peer("smtp", :ok)
    wait(20m)
    expect mailed(since) == "bohr curie"
  })
}

test "nobody gets two from one sending, even if the server crashes or the relay fails" {
  set_time_limit(3m)
  play(() => {
    (school, since) = (listed_school(:single), checkpoint())
    same_call = school.coordinator.with_header("idempotency-key", "reminding")
    simulate(() => {
      _ = same_call.post_call(Server.reminders.send(1))
      wait(2s)
    })

    expect names(same_call.send(Server.reminders.send(1))) == "bohr di dirac"
    wait(20m)
    arrived = mailed(since).words().list()
    expect arrived == ["bohr", "di", "dirac"].filter(name => arrived.has(name))
  })
}

test "a reminder isn't sent again if the relay may have taken it" {
  play(() => {
    (school, since) = (listed_school(:listing), checkpoint())
    set_peer("smtp", each(PeerResponse.drop, :stall))
    _ = school.coordinator.send(Server.reminders.send(1))
    wait(20m)
    set_peer("smtp", :ok)
    wait(20m)
    expect mailed(since) == "di"
  })
}

// ## The Round screen

const without_students = "any supervisor who has ranked none of the round's students"

// Presses the button, and returns who is shown.
fn ask(tab: BrowserTab) -> Text {
  tab.click("Send reminders")
  tab.texts(css(".recipients strong")).join(" ")
}

test "a coordinator is shown who will be reminded, and can cancel, send and send again"
    with test_tabs {
  play(() => {
    (tab, since) = (listed_school(:single).coordinator.open_tab("/round"), checkpoint())
    expect ask(tab) == "bohr di dirac"
    expect tab.texts(css(".recipients .muted")) == ["No ranking", "No list", "No ranking"]
    tab.click("Cancel")
    expect mailed(since) == ""

    for arrived in ["bohr di dirac", "bohr bohr di di dirac dirac"] {
      expect ask(tab) == "bohr di dirac"
      tab.click("Send the emails")
      expect tab.is_visible("Reminded 3 people. Also reminded {without_students}.")
        and tab.count(css("dialog")) == 0
      expect mailed(since) == arrived
    }
  })
}

test "who is emailed is decided on confirming" with test_tabs {
  play(() => {
    school = listed_school(:single)
    (tab, since) = (school.coordinator.open_tab("/round"), checkpoint())
    expect ask(tab) == "bohr di dirac"
    school.hand_in("bohr", ["cy"])
    tab.click("Send the emails")
    expect tab.is_visible("Reminded 2 people. Also reminded {without_students}.")
    expect mailed(since) == "di dirac"
  })
}

test "the screen says if there's nobody to remind, even once it has asked" with test_tabs {
  play(() => {
    school = listed_school(:listing)
    (tab, since) = (school.coordinator.open_tab("/round"), checkpoint())
    has_asked = each(false, true)
    if has_asked { expect ask(tab) == "di" }
    school.hand_in("di", ["Sea"])
    tab.click(if has_asked { "Send the emails" } else { "Send reminders" })
    expect tab.is_visible("There's nobody to remind.") and tab.count(css("dialog")) == 0
    expect mailed(since) == ""
  })
}

test "the screen says when there may be others, and lets them be reminded" with test_tabs {
  play(() => {
    school = listed_school(:listing)
    school.withdraw("Atoms")
    (tab, since) = (school.coordinator.open_tab("/round"), checkpoint())
    others = "any student who has listed only withdrawn projects"
    expect ask(tab) == "di" and tab.has_text(css("dialog"), "they aren't named or counted")
    tab.click("Send the emails")
    expect tab.is_visible("Reminded 1 person. Also reminded {others}.") and mailed(since) == "cy di"

    school.hand_in("di", ["Sea"])
    expect ask(tab) == "" and tab.has_text(css("dialog"), "they aren't named or counted")
    tab.click("Send the emails")
    expect tab.is_visible("Reminded {others}.") and mailed(since) == "cy cy di"
  })
}

test "the screen says when there may be both other students and other supervisors" with test_tabs {
  play(() => {
    school = listed_school(:single)
    school.withdraw("Atoms")
    tab = school.coordinator.open_tab("/round")
    expect ask(tab) == "bohr di dirac" and tab.count(css("dialog .alert")) == 2
    tab.click("Send the emails")
    students = "any student who has listed only withdrawn projects"
    expect tab.is_visible("Reminded 3 people. Also reminded {students}, and {without_students}.")
  })
}

// Curie has ranked only di, unless she's made to rank ann instead.
test "a supervisor who has ranked none of the round's students is reminded, but isn't named"
    with test_tabs {
  play(() => {
    (school, has_ranked_ann) = (listed_school(:single), each(false, true))
    if has_ranked_ann {
      school.hand_in("curie", ["ann"])
      school.people["curie"].send(Server.rankings.change(1, :remove(school.ids["di"])))
    }

    school.disable("di")
    (tab, since) = (school.coordinator.open_tab("/round"), checkpoint())
    expect tab.texts(css(".supervisors .status")) == ["Not yet", "Made", "Not yet"]
    expect ask(tab) == "bohr dirac"
    warnings = tab.texts(css("dialog .alert"))
    tab.click("Send the emails")
    expect tab.is_visible("Reminded 2 people. Also reminded {without_students}.")
    expect mailed(since) == if has_ranked_ann { "bohr dirac" } else { "bohr curie dirac" }
    expect warnings == [
      "Any supervisor who has ranked none of the round's students will be reminded. Rankings are private, so they aren't named or counted.",
    ]
    if not has_ranked_ann {
      expect last_mail_to("curie", since)
        == "Nobody on your ranking is a student in “Spring theses” any more. The due date is March 19, 2027. Sign in to rank its students: https://app.example/students"
    }
  })
}

test "a supervisor who has ranked none of their applicants is reminded, but isn't named"
    with test_tabs {
  play(() => {
    school = listed_school(:listing)
    (tab, since) = (school.coordinator.open_tab("/round"), checkpoint())
    expect ask(tab) == "di" and tab.count(css("dialog .alert")) == 0
    tab.click("Send the emails")
    expect tab.is_visible("Reminded 1 person.") and mailed(since) == "di"

    lock_lists(school.coordinator)
    others = "any supervisor who has ranked none of their applicants"
    expect ask(tab) == "bohr"
    tab.click("Send the emails")
    expect tab.is_visible("Reminded 1 person. Also reminded {others}.")
    expect mailed(since) == "bohr curie di"
    expect last_mail_to("curie", since)
      == "You've ranked none of your applicants in “Spring theses”. The due date is March 26, 2027. Sign in to rank them: https://app.example/students"

    school.hand_in("curie", ["bo"])
    school.hand_in("bohr", ["cy"])
    expect ask(tab) == "" and tab.has_text(css("dialog"), "they aren't named or counted")
    tab.click("Send the emails")
    expect tab.is_visible("Reminded {others}.") and mailed(since) == "bohr curie di"
  })
}

test "a supervisor whose load is 0 has no room, even in a first round" with test_tabs {
  play(() => {
    school = listed_school(:single)
    choose_load(school.people["dirac"], 0)
    tab = school.coordinator.open_tab("/round")
    expect tab.texts(css(".supervisors .status")) == ["Not yet", "Made", "No room"]
    home = school.people["dirac"].open_tab("/")
    expect home.count(css(".steps li:last-child .tick.done")) == 1
    expect reminded(school) == "bohr di"
    tab.click("Close the round")
    expect tab.has_text(css("dialog"), "1 supervisor has projects but no ranking")
    tab.click("Cancel")

    school.disable("di")
    choose_load(school.people["curie"], 0)
    since = checkpoint()
    expect ask(tab) == "bohr"
    tab.click("Send the emails")
    expect tab.is_visible("Reminded 1 person.") and mailed(since) == "bohr"

    choose_load(school.people["dirac"], 1)
    expect reminded(school) == "bohr dirac"
    expect tab.texts(css(".supervisors .status")) == ["Not yet", "Made", "Not yet"]
  })
}

test "the button is there before and after the lock, but not once the round has closed"
    with test_tabs {
  play(() => {
    school = listed_school(:listing)
    tab = school.coordinator.open_tab("/round")
    expect ask(tab) == "di"
    tab.click("Send the emails")
    expect tab.is_visible("Reminded 1 person.")
    lock_lists(school.coordinator)
    expect ask(tab) == "bohr"
    tab.click("Cancel")
    close_round(school.coordinator)
    expect becomes_true(15s, () => tab.address() == "/round/1")
    expect not tab.is_visible("Send reminders")
  })
}

test "confirming on a screen from before the closing is refused, even in the next round"
    with test_tabs {
  play(() => {
    var school = listed_school(:single)
    (tab, since) = (school.coordinator.open_tab("/round"), checkpoint())
    expect ask(tab) == "bohr di dirac"
    tab.set_network(:offline)
    close_round(school.coordinator)
    if each(false, true) { school.follow_up() }
    tab.click("Send the emails")
    tab.set_network(:ok)
    expect becomes_true(10s, () => tab.has_text(css("body"), "That round has already closed."))
    expect mailed(since) == ""
  })
}

test "a dialog that's still open when the next round is shown doesn't send for that"
    with test_tabs {
  play(() => {
    var school = listed_school(:single)
    (tab, since) = (school.coordinator.open_tab("/round"), checkpoint())
    expect ask(tab) == "bohr di dirac"
    tab.set_network(:offline)
    close_round(school.coordinator)
    school.follow_up()
    tab.set_network(:ok)
    expect becomes_true(1m, () => tab.count(css("h1", text: "Second chance")) == 1)
    tab.click("Send the emails")
    expect tab.is_visible("That round has already closed.") and mailed(since) == ""
  })
}
