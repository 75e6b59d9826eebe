import test_tabs { css }
import server/scenarios { TestClient, wait }
import ./closing { close_round }
import ./main { play }
import ./people { invited }
import ./rounds { opened, schedule }
import ./school { listed_school }

with scenarios

pub fn advert(title: state.Title, size: state.ProjectSize = 1) -> Advert {
  Advert { title, area: :optics, method: :theory, description: "All about {title}.", size }
}

// Returns the project's id.
pub fn advertise(
  supervisor: TestClient,
  title: state.Title,
  size: state.ProjectSize = 1,
  round: Int = 1,
) -> Text {
  supervisor.send(Server.projects.add(round, advert(title, size: size)))
}

pub fn withdraw_project(supervisor: TestClient, id: Str) {
  supervisor.send(Server.projects.set_withdrawn(id, true))
}

pub fn choose_load(supervisor: TestClient, load: Load) {
  offer = supervisor.send(Server.projects.mine())
  _ = supervisor.send(Server.projects.set_load(offer.round, Edit.of(offer.load, load)))
}

test "a supervisor advertises a project, corrects a mistake, and edits it" with test_tabs {
  play(() => {
    _ = opened()
    tab = invited("curie", :supervisor).0.open_tab("/my-projects")
    tab.click("Advertise a project")
    tab.type("Title", "Cold atoms")
    tab.type("Area", "optics")
    tab.type("Method", "experiment")
    tab.type("Description", "Trap them.")
    tab.type("Places", "0")
    tab.click("Advertise")
    expect tab.is_visible("Choose from 1 to 10 places.") and tab.value("Title") == "Cold atoms"
    tab.type("Places", "2")
    tab.click("Advertise")
    expect tab.texts(css(".list .tags > *")) == ["Atoms and optics", "Experiment", "2 places"]

    tab.click("Edit Cold atoms")
    tab.type("Title", "Colder atoms")
    tab.click("Save")
    expect tab.texts(css(".list h3")) == ["Colder atoms"]
  })
}

test "a supervisor sees how their load compares with the places on offer" with test_tabs {
  play(() => {
    (_, (curie, _)) = (opened(), invited("curie", :supervisor))
    for (title, size) in [("Radium", 2), ("Polonium", 3), ("X-rays", 1)] {
      _ = advertise(curie, title, size: size)
    }

    tab = curie.open_tab("/my-projects")
    expect tab.is_visible("You're offering 6 places, and at most 1 will be filled.")
    tab.type("Students in all", "4")
    tab.click("Save load")
    expect tab.is_visible("You're offering 6 places, and at most 4 will be filled.")
    tab.click("Withdraw Polonium")
    expect tab.is_visible("You're offering 3 places, and at most 3 will be filled.")
    tab.click("Restore Polonium")
    expect tab.is_visible("You're offering 6 places, and at most 4 will be filled.")
  })
}

test "a project has at most 10 places, and a load is at most 30" with test_tabs {
  play(() => {
    school = listed_school(:single)
    tab = school.people["bohr"].open_tab("/my-projects")
    tab.click("Edit Atoms")
    tab.type("Places", "11")
    tab.click("Save")
    expect tab.is_visible("Choose from 1 to 10 places.")
    tab.type("Places", "10")
    tab.click("Save")

    tab.type("Students in all", "31")
    tab.click("Save load")
    expect tab.is_visible("Choose from 0 to 30 students.")
    tab.type("Students in all", "30")
    tab.click("Save load")
    expect school.coordinator.open_tab("/round").texts(css(".supervisors tbody td"))[..4]
      == ["bohr", "1", "30", "10"]
  })
}

test "only a supervisor advertises, only in an open round, and only they change their project" {
  play(() => {
    ((curie, _), (bohr, _)) = (invited("curie", :supervisor), invited("bohr", :supervisor))
    expect advertise(curie, "Radium") fails e and e.message.contains("hasn't opened a round")
    (coordinator, (ann, _)) = (opened(), invited("ann", :student))
    id = advertise(curie, "Radium")
    for other in [copy coordinator, copy ann] {
      expect advertise(other, "Mine") fails e and e.message == "Only supervisors can do that."
    }

    for other in [coordinator, ann, bohr] {
      expect other.send(Server.projects.set_withdrawn(id, true)) fails _
      expect other.send(Server.projects.change(id, Edit.of(advert("Radium"), advert("X")))) fails _
    }

    radium = OwnProject { id, advert: advert("Radium"), is_withdrawn: false }
    expect curie.send(Server.projects.mine()).projects == [radium]
  })
}

test "a project is advertised once, whatever the network does" with test_tabs {
  play(() => {
    (_, (curie, _)) = (opened(), invited("curie", :supervisor))
    tab = curie.open_tab("/my-projects/new")
    tab.type("Title", "Radium")
    tab.type("Area", "optics")
    tab.type("Method", "theory")
    tab.set_network(each(:lost_request(1), :lost_reply(1), :repeat(5s)))
    tab.click("Advertise")
    wait(45s)
    expect curie.send(Server.projects.mine()).projects.size == 1
  })
}

test "an edit from a screen that's out of date doesn't undo a newer one" {
  play(() => {
    (_, (curie, _)) = (opened(), invited("curie", :supervisor))
    (id, first) = (advertise(curie, "Radium"), advert("Radium"))
    _ = curie.send(Server.projects.change(id, Edit.of(first, advert("Radium", size: 2))))
    expect curie.send(Server.projects.change(id, Edit.of(first, advert("Radon")))) fails e
      and e.code == "changed_elsewhere"
  })
}

test "a supervisor advertises a project again in a later round" with test_tabs {
  play(() => {
    (coordinator, (curie, _)) = (opened(), invited("curie", :supervisor))
    _ = (advertise(curie, "Radium"), advertise(curie, "Radon"))
    choose_load(curie, 4)
    close_round(coordinator)
    coordinator.send(Server.rounds.open(schedule(), :new_intake))

    tab = curie.open_tab("/my-projects")
    expect tab.is_visible("You're offering 0 places, and at most 0 will be filled.")
    expect tab.value("Students in all") == "1"
    tab.click("Advertise Radon again")
    expect tab.texts(css(".earlier h3")) == ["Radium"]
    expect curie.send(Server.projects.mine()).projects.map(it => it.advert) == [advert("Radon")]
  })
}
