import tasks
import test_tabs { BrowserTab, css }
import server/scenarios { TestClient, becomes_true, kill, start, wait }
import ./account { signed_in }
import ./closing { close_round }
import ./main { play }
import ./people { invited }
import ./projects { advertise, withdraw_project }
import ./rounds { opened }

with scenarios

pub fn choose(student: TestClient, project_ids: [Text], round: Int = 1) {
  for id in project_ids { student.send(Server.choices.change(round, :add(id))) }
}

pub fn ranked(tab: BrowserTab) -> List<Text> { tab.texts(css(".ranked strong")) }

fn saved_titles(student: TestClient) -> List<Text> {
  choices = student.send(Server.choices.mine()) else panic("that isn't a student")
  choices.listings.map(listing => Text(listing.advert.title))
}

// Returns a student, a supervisor, and the ids of that supervisor's projects A, B and C.
fn set_up() -> (TestClient, TestClient, List<Text>) {
  (_, (curie, _), (ann, _)) = (opened(), invited("curie", :supervisor), invited("ann", :student))
  ids = [advertise(curie, "A"), advertise(curie, "B"), advertise(curie, "C")]
  (ann, curie, ids)
}

test "a student adds projects, reorders them and removes one" with test_tabs {
  play(() => {
    (ann, _, _) = set_up()
    tab = ann.open_tab("/projects")
    for title in ["B", "C", "A"] { tab.click("Add {title}") }
    expect ranked(tab) == ["B", "C", "A"]
    expect tab.texts(css(".catalog .position")) == ["Your 3rd", "Your 1st", "Your 2nd"]

    tab.click("Move A up")
    tab.click("Move B down")
    expect ranked(tab) == ["A", "B", "C"]
    tab.click("Move B down")
    tab.click("Remove A")
    expect ranked(tab) == ["C", "B"]
    kill()
    start([])
    expect saved_titles(ann) == ["C", "B"]
  })
}

test "a student drags a project to the top of their list" with test_tabs {
  play(() => {
    (ann, _, ids) = set_up()
    choose(ann, ids)
    tab = ann.open_tab("/")
    tab.drag(css(".ranked strong", text: "C"), css(".ranking h2"))
    wait(1s)
    expect ranked(tab) == ["C", "A", "B"] and saved_titles(ann) == ["C", "A", "B"]
    expect tab.texts(css(".ranked .rank")) == ["1", "2", "3"]
  })
}

test "a list that was open when the round closed says so, and is locked" with test_tabs {
  play(() => {
    (ann, _, ids) = set_up()
    choose(ann, [ids[0]])
    tab = ann.open_tab("/projects")
    tab.set_network(:late_request(2s))
    tab.click("Add B")
    close_round(signed_in("admin"))
    expect becomes_true(10s, () => tab.has_text(css("body"), "The round has closed"))
    expect becomes_true(15s, () => ranked(tab) == ["A"] and not tab.is_visible("Remove A"))
    expect tab.is_visible("Locked") and not tab.is_visible("Add C")
  })
}

test "quick changes are saved as they were shown, whatever the network does" with test_tabs {
  play(() => {
    (ann, _, _) = set_up()
    tab = ann.open_tab("/projects")
    tab.set_network(each(:lost_request(1), :lost_reply(1), :late_request(5s), :repeat(5s)))
    for button in ["Add C", "Add A", "Add B", "Move B up", "Move B up", "Remove C"] {
      tab.click(button)
    }

    expect ranked(tab) == ["B", "A"]
    wait(1m)
    expect ranked(tab) == ["B", "A"] and saved_titles(ann) == ["B", "A"]
  })
}

test "a change goes back if it can't be saved" with test_tabs {
  play(() => {
    tab = set_up().0.open_tab("/projects")
    tab.set_network(:offline)
    tab.click("Add A")
    expect ranked(tab) == ["A"] and tab.is_visible("Saving…")
    wait(1m)
    expect ranked(tab).is_empty() and tab.has_text(css("body"), "The server can't be reached")
  })
}

test "changes from several devices at once are all kept" {
  play(() => {
    (ann, _, ids) = set_up()
    _ = tasks.map_index(6, i => ann.send(Server.choices.change(1, :add(ids[i % 3]))))
    expect saved_titles(ann).sorted() == ["A", "B", "C"]

    ann.send(Server.choices.change(1, :remove(ids[0])))
    expect ann.send(Server.choices.change(1, :move(ids[1], ids[0]))) fails e
      and e.message.contains("changed somewhere else")
  })
}

test "a withdrawn project is marked on the lists that have it, and can't be added" with test_tabs {
  play(() => {
    (ann, curie, ids) = set_up()
    choose(ann, [ids[0]])
    tab = ann.open_tab("/projects")
    for id in ids[..2] { withdraw_project(curie, id) }
    expect becomes_true(15s, () => tab.is_visible("Withdrawn, so it will be skipped"))
    expect choose(ann, [ids[1]]) fails e and e.message == "That project is no longer on offer."
    expect choose(ann, ["made up"]) fails e and e.kind is :not_found
    expect choose(curie, [ids[2]]) fails e and e.message == "Only students can do that."
  })
}
