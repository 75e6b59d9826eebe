import calls { Edit }
import test_tabs { BrowserTab, css }
import server/scenarios { TestClient, becomes_true, wait }
import ./choices { Choices, choose }
import ./main { play }
import ./people { invited }
import ./projects { advert, advertise, choose_load, Offer, withdraw_project }
import ./rankings { rank, Ranking }
import ./rounds { latest_round, opened, schedule }
import ./school { contested_school, School }

with scenarios

pub fn close_round(coordinator: TestClient) {
  coordinator.send(Server.closing.close(Seen.of(latest_round(coordinator))))
}

test "a coordinator closes the round, once they've confirmed it" with test_tabs {
  play(() => {
    coordinator = opened()
    tab = coordinator.open_tab("/round")
    tab.click("Close the round")
    tab.click("Cancel")
    expect latest_round(coordinator).closed_at is none
    tab.click("Close the round")
    tab.click("Close and assign places")
    expect tab.has_text(css("hgroup"), "Places were assigned on Mar 1, 2027")
  })
}

test "only a coordinator closes a round, and not if its date was moved since they looked" {
  play(() => {
    (coordinator, (curie, _)) = (opened(), invited("curie", :supervisor))
    closing = Server.closing.close(Seen.of(latest_round(coordinator)))
    expect curie.send(closing) fails e and e.kind is :forbidden
    later = Edit.of(schedule(), schedule(due: "2027-04-01"))
    _ = coordinator.send(Server.rounds.reschedule(1, later))
    expect coordinator.send(closing) fails e and e.code == "changed_elsewhere"
  })
}

test "a screen that still shows the last round can't close the next one" {
  play(() => {
    coordinator = opened()
    closing = Server.closing.close(Seen.of(latest_round(coordinator)))
    coordinator.send(closing)
    coordinator.send(Server.rounds.open(schedule(), :new_intake))
    expect coordinator.send(closing) fails e and e.message == "That round has already closed."
  })
}

test "a screen that still shows the last round can't rank a student in the next" with test_tabs {
  play(() => {
    (coordinator, (curie, _), _) =
      (opened(), invited("curie", :supervisor), invited("ann", :student))
    tab = curie.open_tab("/students")
    tab.set_network(:offline)
    close_round(coordinator)
    coordinator.send(Server.rounds.open(schedule(), :new_intake))
    tab.click("Add ann")
    tab.set_network(:ok)
    wait(10s)
    expect curie.send(Server.rankings.mine()).ranked.is_empty()
  })
}

test "nothing in a round can be changed once it has closed" {
  play(() => {
    (coordinator, (curie, _)) = (opened(), invited("curie", :supervisor))
    (ann, ann_id) = invited("ann", :student)
    radium = advertise(curie, "Radium")
    close_round(coordinator)

    closed = "The round has closed, so that can no longer be changed."
    expect choose(ann, [radium]) fails e and e.message == closed
    expect rank(curie, [ann_id]) fails e and e.message == closed
    expect choose_load(curie, 2) fails e and e.message == closed
    expect advertise(curie, "Radon") fails e and e.message == closed
    expect withdraw_project(curie, radium) fails e and e.message == closed
    resizing = Server.projects.change(radium, Edit.of(advert("Radium"), advert("Radium", size: 2)))
    expect curie.send(resizing) fails e and e.message == closed
  })
}

test "a student who has a place sits out later rounds" {
  play(() => {
    (coordinator, (curie, _)) = (opened(), invited("curie", :supervisor))
    ((ann, ann_id), _) = (invited("ann", :student), invited("bo", :student))
    choose(ann, [advertise(curie, "Radium")])
    rank(curie, [ann_id])
    close_round(coordinator)
    coordinator.send(Server.rounds.open(schedule(), :new_intake))

    expect curie.send(Server.rankings.mine()).candidates.map(it => it.name) == ["bo"]
    expect rank(curie, [ann_id], round: 2) fails e and e.kind is :invalid
    expect choose(ann, [advertise(curie, "Radon", round: 2)], round: 2) fails e
      and e.message == "You already have a place, so you aren't in this round."
  })
}

type Press =
  | add_student
  | drop_student
  | set_load
  | advertise
  | withdraw
  | add_project
  | drop_project
  | send_note

// Returns a tab that's ready for the press, and the button.
fn ready_for(press: Press, school: School) -> (BrowserTab, Text) {
  (curie, di) = (school.people["curie"], school.people["di"])
  match press {
    :add_student => (curie.open_tab("/students"), "Add ed")
    :drop_student => (curie.open_tab("/students"), "Remove di")
    :set_load => (filled_in(curie, "/my-projects", [("Students in all", "7")]), "Save load")
    :advertise => (
      filled_in(curie, "/my-projects/new", [
        ("Title", "Neon"), ("Area", "optics"), ("Method", "theory"),
      ]),
      "Advertise",
    )
    :withdraw => (curie.open_tab("/my-projects"), "Withdraw Radium")
    :add_project => (di.open_tab("/projects"), "Add Radium")
    :drop_project => (di.open_tab("/projects"), "Remove Atoms")
    :send_note =>
      (filled_in(di, "/projects/{school.ids["Radium"]}", [("Your note", "Hello")]), "Send note")
  }
}

fn filled_in(person: TestClient, path: Str, fields: [(Str, Str)]) -> BrowserTab {
  tab = person.open_tab(path)
  for (label, text) in fields { tab.type(label, text) }
  tab
}

fn latest_entries(school: School) -> (Offer, Ranking, Choices?) {
  curie = school.people["curie"]
  (
    curie.send(Server.projects.mine()),
    curie.send(Server.rankings.mine()),
    school.people["di"].send(Server.choices.mine()),
  )
}

test "whatever is pressed on the last round's screen is refused, and leaves the next alone"
    with test_tabs {
  play(() => {
    var school = contested_school()
    (tab, button) = ready_for(each(Press.all), school)
    tab.set_network(:offline)
    school.open_second_round()
    choose_load(school.people["curie"], 2)  // The old screen has this load too.
    before = latest_entries(school)

    tab.click(button)
    tab.set_network(:ok)
    is_told = becomes_true(10s, () => tab.has_text(css("body"), "The round has closed"))
    expect latest_entries(school) == before
    expect is_told
  })
}
