// Most of these tests start from this two-stage round.
//
//   Supervisor  Load  Projects                        Ranking
//   curie       2     Radium (1 place), Polonium (2)  di
//   bohr        1     Atoms (2)
//   dirac       1     Sea (1)
//
// Ann lists Radium, Atoms. Bo lists Radium, Polonium. Cy lists Atoms. Di has no list.
import test_tabs { css }
import server/scenarios { anonymous }
import ./account { signed_in }
import ./closing { close_round }
import ./main { play }
import ./projects { advertise, choose_load }
import ./rounds { latest_round, opened }
import ./school { School, school_of }

with scenarios

pub fn listed_school(is_two_stage: Bool = true) -> School {
  names: [Str] = ["curie", "bohr", "dirac", "di", "cy", "bo", "ann"]
  var school = school_of(names, is_two_stage: is_two_stage)
  curie = copy school.people["curie"]
  school.ids["Radium"] = advertise(curie, "Radium")
  school.ids["Polonium"] = advertise(curie, "Polonium", size: 2)
  school.ids["Atoms"] = advertise(school.people["bohr"], "Atoms", size: 2)
  school.ids["Sea"] = advertise(school.people["dirac"], "Sea")
  choose_load(curie, 2)
  school.hand_in("ann", ["Radium", "Atoms"])
  school.hand_in("bo", ["Radium", "Polonium"])
  school.hand_in("cy", ["Atoms"])
  school.hand_in("curie", ["di"])
  school
}

test "any round can be opened with two stages, by a box that starts unticked" with test_tabs {
  play(() => {
    (kind, is_ticked) = (each("first", "Follow-up", "New intake"), each(false, true))
    if kind != "first" { close_round(opened()) }
    coordinator = signed_in("admin")
    tab = coordinator.open_tab("/round")
    if kind != "first" {
      tab.click("Open another round")
      tab.click(kind)
    }

    expect not tab.is_checked("Show supervisors their applicants")
    if is_ticked { tab.click("Show supervisors their applicants") }
    tab.type("Title", "Summer theses")
    tab.type("Lists are due", "2027-04-01")
    tab.click("Open the round")
    expect latest_round(coordinator).schedule.title == "Summer theses"
    expect latest_round(coordinator).stage == if is_ticked { :listing } else { :single }
  })
}

test "wherever students make their list, they're told what supervisors will see" with test_tabs {
  play(() => {
    is_two_stage = each(false, true)
    school = listed_school(is_two_stage: is_two_stage)
    ann = school.people["ann"].open_tab("/")
    told = "each supervisor will see which of their own projects you listed, but never the order"
    for (path, promise) in [
      ("/", "Only you can see this."),
      ("/projects", "Only you can see this."),
      ("/projects/{school.ids["Sea"]}", "They can't see your list"),
    ] {
      ann.visit(path)
      expect ann.has_text(css("main"), told) == is_two_stage
      expect ann.has_text(css("main"), promise) != is_two_stage

      // A phone doesn't show the list beside the projects, so there the notice stands alone.
      expect ann.count(css("main > .two-stage")) == Int(is_two_stage and path != "/")
    }

    curie = school.people["curie"].open_tab("/students")
    expect curie.has_text(css("main"), "Their lists are private") != is_two_stage
    expect not anonymous().open_tab("/").has_text(css("main"), "private")
  })
}
