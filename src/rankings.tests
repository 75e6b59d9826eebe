import test_tabs { css }
import server/scenarios { TestClient, becomes_true }
import ./choices { ranked }
import ./main { play }
import ./people { choose_side, invited }
import ./rounds { opened }
import ./school { listed_school }

with scenarios

pub fn rank(supervisor: TestClient, student_ids: [Text], round: Int = 1) {
  for id in student_ids { supervisor.send(Server.rankings.change(round, :add(id))) }
}

test "a supervisor reads the students' profiles, and ranks some of them" with test_tabs {
  play(() => {
    (_, (curie, _)) = (opened(), invited("curie", :supervisor))
    _ = (invited("cy", :student), invited("bo", :student))
    profile = invited("ann", :student).0.open_tab("/profile")
    profile.type("Main interest", "optics")
    profile.type("About you", "I built a laser.")
    profile.click("Save profile")

    tab = curie.open_tab("/students")
    expect tab.texts(css(".catalog h3")) == ["ann", "bo", "cy"]
    for name in ["cy", "ann"] { tab.click("Add {name}") }
    tab.click("Move ann up")
    expect ranked(tab) == ["ann", "cy"]
    expect curie.send(Server.rankings.mine()).ranked.map(it => it.name) == ["ann", "cy"]

    tab.type("Search students", "laser")
    expect tab.texts(css(".catalog h3")) == ["ann"] and tab.is_visible("I built a laser.")
    tab.type("Search students", "")
    tab.type("Area", "optics")
    expect tab.texts(css(".catalog h3")) == ["ann"]
  })
}

test "a student who leaves is marked in a ranking, and can't be added to one" with test_tabs {
  play(() => {
    (coordinator, (curie, curie_id)) = (opened(), invited("curie", :supervisor))
    (_, ann_id) = invited("ann", :student)
    rank(curie, [ann_id])
    tab = curie.open_tab("/students")
    choose_side(coordinator, ann_id, none)
    expect becomes_true(15s, () => tab.is_visible("Not in this round, so they'll be skipped"))
    tab.click("Remove ann")
    for id in [ann_id, curie_id, "made up"] {
      expect rank(curie, [id]) fails e and e.message == "They aren't a student in this round."
    }
  })
}

test "only its author sees a ranking, and only while they're a supervisor" {
  play(() => {
    (coordinator, (curie, curie_id)) = (opened(), invited("curie", :supervisor))
    ((ann, ann_id), (bohr, _)) = (invited("ann", :student), invited("bohr", :supervisor))
    rank(curie, [ann_id])
    expect bohr.send(Server.rankings.mine()).ranked.is_empty()

    choose_side(coordinator, curie_id, :student)
    for other in [ann, coordinator, curie] {
      expect other.send(Server.rankings.mine()) fails e and e.kind is :forbidden
      expect rank(other, [ann_id]) fails e and e.kind is :forbidden
    }
  })
}

test "a row's picture and name are in the same place whether or not it's ranked" with test_tabs {
  play(() => {
    tab = listed_school(:locked).people["curie"].open_tab("/students")
    tab.resize(each(390, 1280), 900)
    tab.click("Add bo")
    expect tab.count(css(".catalog button")) == 2 and tab.count(css(".catalog .position")) == 2
    pictures = tab.bounding_boxes(css(".catalog > li > :first-child"))
    names = tab.bounding_boxes(css(".catalog h3"))
    expect names.size == 4
    for i, name in names {
      expect name.x == names[0].x and (pictures[i].x, pictures[i].y) == (pictures[0].x, name.y)
    }
  })
}
