import test_tabs { css }
import server/scenarios { TestClient, wait }
import ./account { joined, signed_in }
import ./main { play }

with scenarios

pub fn schedule(title: state.Title = "Spring theses", due: Str = "2027-03-19") -> Schedule {
  Schedule { title, due: time.Date.parse(due) else panic("that isn't a date") }
}

// Opens a round, and returns the coordinator.
pub fn opened() -> TestClient {
  coordinator = signed_in("admin")
  coordinator.send(Server.rounds.open(schedule()))
  coordinator
}

pub fn latest_round(coordinator: TestClient) -> Round { coordinator.send(Server.rounds.list())[0] }

test "a coordinator opens a round, and moves its date" with test_tabs {
  play(() => {
    tab = signed_in("admin").open_tab("/round")
    tab.type("Title", "Spring theses")
    tab.type("Lists are due", "2027-02-27")
    tab.click("Open the round")
    expect tab.is_visible("That date has passed.")
    tab.type("Lists are due", "2027-03-19")
    tab.click("Open the round")
    expect tab.texts(css("hgroup > *")) == ["Spring theses", "Open Lists are due on Mar 19, 2027"]

    tab.click("Change title or date")
    tab.type("Lists are due", "2027-03-26")
    tab.click("Save")
    expect tab.has_text(css("hgroup"), "Mar 26, 2027")
  })
}

test "only a coordinator opens a round, and only one at a time" {
  play(() => {
    opening = Server.rounds.open(schedule())
    expect joined("ann").send(opening) fails e and e.kind is :forbidden
    expect opened().send(opening) fails e and e.message == "A round is already open."
  })
}

test "a round whose date has passed can be renamed, but not moved to another past day" {
  play(() => {
    _ = opened()
    wait(720h)
    (coordinator, renamed) = (signed_in("admin"), schedule(title: "Summer theses"))
    expect coordinator.send(Server.rounds.reschedule(1, Edit.of(schedule(), renamed))) == renamed
    moving = Server.rounds.reschedule(1, Edit.of(renamed, schedule(due: "2027-03-20")))
    expect coordinator.send(moving) fails e and e.message == "That date has passed."
  })
}
