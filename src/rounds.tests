import test_tabs { css }
import server/scenarios { TestClient, wait }
import ./account { joined, signed_in }
import ./closing { close_round }
import ./main { play }
import ./people { invited }

with scenarios

pub fn day(text: Str) -> time.Date { time.Date.parse(text) else panic("that isn't a date") }

pub fn schedule(title: state.Title = "Spring theses", due: Str = "2027-03-19") -> Schedule {
  Schedule { title, due: day(due) }
}

// Opens a round, and returns the coordinator.
pub fn opened(is_two_stage: Bool = false) -> TestClient {
  coordinator = signed_in("admin")
  coordinator.send(Server.rounds.open(schedule(), none, is_two_stage: is_two_stage))
  coordinator
}

pub fn latest_round(coordinator: TestClient) -> Round { coordinator.send(Server.rounds.list())[0] }

pub fn lock_lists(coordinator: TestClient, due: Str = "2027-03-26") {
  coordinator.send(Server.rounds.lock(Seen.of(latest_round(coordinator)), day(due)))
}

test "a coordinator opens a round, and moves its date" with test_tabs {
  play(() => {
    tab = signed_in("admin").open_tab("/round")
    tab.type("Title", "Spring theses")
    tab.type("Lists are due", "2027-02-27")
    tab.click("Open the round")
    expect tab.is_visible("That date has passed.")
    tab.type("Lists are due", "2027-03-19")
    tab.click("Open the round")
    expect tab.texts(css("hgroup > *")) == ["Spring theses", "Open Lists are due on Mar 19, 2027"]

    tab.click("Change title or date")
    tab.type("Lists are due", "2027-03-26")
    tab.click("Save")
    expect tab.has_text(css("hgroup"), "Mar 26, 2027")
  })
}

test "only a coordinator opens a round, and only one at a time" {
  play(() => {
    opening = Server.rounds.open(schedule(), none)
    expect joined("ann").send(opening) fails e and e.kind is :forbidden
    expect opened().send(opening) fails e and e.message == "A round is already open."
  })
}

test "a round whose date has passed can be renamed, but not moved to another past day" {
  play(() => {
    _ = opened()
    wait(720h)
    (coordinator, renamed) = (signed_in("admin"), schedule(title: "Summer theses"))
    expect coordinator.send(Server.rounds.reschedule(1, Edit.of(schedule(), renamed))) == renamed
    moving = Server.rounds.reschedule(1, Edit.of(renamed, schedule(due: "2027-03-20")))
    expect coordinator.send(moving) fails e and e.message == "That date has passed."
  })
}

test "the next round needs a kind, which is final and shown to everyone" with test_tabs {
  play(() => {
    (coordinator, (ann, _)) = (opened(), invited("ann", :student))
    (curie, _) = invited("curie", :supervisor)
    close_round(coordinator)
    tab = coordinator.open_tab("/round")
    tab.click("Open another round")
    expect not tab.is_checked("Follow-up") and not tab.is_checked("New intake")
    tab.type("Title", "Summer theses")
    tab.type("Lists are due", "2027-04-01")
    tab.click("Open the round")
    expect tab.is_visible("Choose “Follow-up” or “New intake”.")
    expect latest_round(coordinator).number == 1

    kind = each("Follow-up", "New intake")
    tab.click(kind)
    tab.click("Open the round")
    tab.click("Change title or date")
    tab.type("Lists are due", "2027-04-08")
    tab.click("Save")
    badges: List<Text> = if kind == "Follow-up" { ["Follow-up", "Open"] } else { ["Open"] }
    expect tab.texts(css("hgroup .badge")) == badges
    for person in [ann, curie] {
      expect person.open_tab("/").texts(css("hgroup .badge")) == badges
    }

    close_round(coordinator)
    expect coordinator.send(Server.rounds.list()).map(it => it.is_follow_up)
      == [kind == "Follow-up", false]
  })
}

test "the first round can't be a follow-up" {
  play(() => {
    expect signed_in("admin").send(Server.rounds.open(schedule(), :follow_up)) fails e
      and e.message == "There's no round to follow up."
  })
}
