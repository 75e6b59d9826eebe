// Follow-ups, and the room that earlier rounds leave them.
import tasks
import test_tabs { BrowserTab, css }
import server/scenarios
import ./closing { close_round }
import ./main { play }
import ./projects { advert, advertise, choose_load }
import ./results { reasons, result_of }
import ./rounds { schedule }
import ./school { half_placed_school, half_placed_school_in_follow_up, School, school_of }
import ./choices
import ./notes
import ./people
import ./progress
import ./rankings
import ./report

with scenarios

// A supervisor's load and projects in the latest round.
fn offer_of(school: School, supervisor: Str) -> List<Text> {
  offer = school.people[supervisor].send(Server.projects.mine())
  ["load {offer.load}"] + offer.projects.map(
    it => "{it.advert.title} {it.advert.size}{if it.is_withdrawn { " withdrawn" } else { "" }}"
  )
}

test "a follow-up starts with the last round's projects and loads, and no lists or notes" {
  play(() => {
    var school = half_placed_school_in_follow_up()
    (curie, cy) = (copy school.people["curie"], copy school.people["cy"])
    expect offer_of(school, "curie") == ["load 2", "Radium 1", "Polonium 2"]
    expect offer_of(school, "bohr") == ["load 1", "Atoms 2"]
    expect curie.send(Server.rankings.mine()).ranked.is_empty()
    expect cy.send(Server.choices.mine())?.listings.size == 0
    expect cy.send(Server.notes.mine(school.ids["Radium"])) == ""

    school.reword("Radium", advert("Radon", size: 3))
    school.withdraw("Polonium")
    _ = advertise(curie, "Neon", round: 2)
    choose_load(curie, 4)
    close_round(school.coordinator)
    school.follow_up()
    expect offer_of(school, "curie") == ["load 4", "Radon 3", "Polonium 2 withdrawn", "Neon 1"]

    close_round(school.coordinator)
    school.coordinator.send(Server.rounds.open(schedule(), :new_intake))
    expect offer_of(school, "curie") == ["load 1"]
  })
}

test "a supervisor who comes back finds their projects, withdrawn if they missed a closing" {
  play(() => {
    var school = half_placed_school()
    school.set_side("curie", none)
    school.follow_up()
    school.set_side("curie", :supervisor)
    expect offer_of(school, "curie") == ["load 2", "Radium 1", "Polonium 2"]

    school.set_side("curie", none)
    close_round(school.coordinator)
    school.follow_up()
    school.set_side("curie", :supervisor)
    expect offer_of(school, "curie") == ["load 2", "Radium 1 withdrawn", "Polonium 2 withdrawn"]
  })
}

test "a place that was given in the first round isn't given again" {
  play(() => {
    var school = school_of(["curie", "ann", "bo"])
    school.advertise("curie", "Radium")
    school.hand_in("ann", ["Radium"])
    school.hand_in("curie", ["ann"])
    close_round(school.coordinator)

    school.follow_up()
    school.hand_in("bo", ["Radium"], round: 2)
    school.hand_in("curie", ["bo"], round: 2)
    close_round(school.coordinator)
    expect result_of(school.people["ann"]).place?.advert.title == "Radium"
    expect result_of(school.people["bo"]).place is none
  })
}

// Cy and di both list Radium, Atoms and Polonium, both supervisors rank them, and round 2 closes.
fn compete(school: School) {
  for name in ["cy", "di"] {
    school.hand_in(name, ["Radium", "Atoms", "Polonium"], round: 2)
  }

  for name in ["curie", "bohr"] { school.hand_in(name, ["cy", "di"], round: 2) }
  close_round(school.coordinator)
}

// What blocked each of a student's higher choices, and then their place.
fn outcome_of(school: School, student: Str) -> List<Text> {
  found = result_of(school.people[student])
  found.missed.map(it => Text(it.obstacle.name)) + ["{found.place?.advert.title else "unplaced"}"]
}

test "earlier places count against both limits, and in the reasons" with test_tabs {
  play(() => {
    school = half_placed_school_in_follow_up()
    compete(school)
    expect outcome_of(school, "cy") == ["project_full", "supervisor_full", "Polonium"]
    di = school.people["di"].open_tab("/")
    expect di.is_visible("You weren't placed in this round")
    expect reasons(di) == [
      "Its only place went to another student.",
      "The project had room, but bohr takes 1 student in all, and that load was filled.",
      "The project had room, but curie takes 2 students in all, and that load was filled.",
    ]
  })
}

test "a limit can be raised, but not set below the students that it has" with test_tabs {
  play(() => {
    var school = half_placed_school_in_follow_up()
    choose_load(school.people["bohr"], 3)
    compete(school)
    expect outcome_of(school, "cy") == ["project_full", "Atoms"]
    expect outcome_of(school, "di") == ["project_full", "project_full", "Polonium"]

    school.follow_up()
    bohr = school.people["bohr"].open_tab("/my-projects")
    bohr.type("Students in all", "1")
    bohr.click("Save load")
    expect bohr.is_visible("You already have 2 students, so your load can't be lower than that.")
    bohr.type("Students in all", "2")
    bohr.click("Save load")
    bohr.click("Edit Atoms")
    bohr.type("Places", "1")
    bohr.click("Save")
    expect bohr.is_visible("It already has 2 students, so it can't have fewer places.")
    expect offer_of(school, "bohr") == ["load 2", "Atoms 2"]
  })
}

test "a second follow-up counts the places from both rounds before it" {
  play(() => {
    var school = half_placed_school_in_follow_up()
    compete(school)
    school.follow_up()
    school.hand_in("di", ["Polonium"], round: 3)
    school.hand_in("curie", ["di"], round: 3)
    is_raised = each(false, true)
    if is_raised { choose_load(school.people["curie"], 3) }
    close_round(school.coordinator)
    expect outcome_of(school, "di").join(", ")
      == if is_raised { "Polonium" } else { "supervisor_full, unplaced" }
  })
}

test "if several requests open a follow-up at once, its projects are copied once" {
  play(() => {
    (school, opening) = (half_placed_school(), Server.rounds.open(schedule(), :follow_up))
    statuses = tasks.map_index(3, _ => school.coordinator.post_call(opening).status())
    expect statuses.sorted() == [200, 400, 400]
    expect offer_of(school, "curie") == ["load 2", "Radium 1", "Polonium 2"]
  })
}

test "a follow-up's results list its own students, and count the whole intake" with test_tabs {
  play(() => {
    school = half_placed_school_in_follow_up()
    compete(school)
    sheet = school.coordinator.get("/rounds/2/placements.csv").body.replace("\"", "")
    expect sheet.lines()[1..] == ["cy,cy@example.com,Polonium,curie", "di,di@example.com,,"]
    tab = school.coordinator.open_tab("/round")
    expect tab.is_visible("1 of 2 students were placed")
    expect tab.texts(css(".loads li > *")) == ["bohr", "1 of 1", "curie", "2 of 2"]
    tab.click("Spring theses")
    expect tab.texts(css(".loads li > *")) == ["bohr", "1 of 1", "curie", "1 of 2"]

    curie = school.people["curie"].open_tab("/")
    expect curie.is_visible("You have 1 student from this round")
    expect curie.texts(css(".seats")) == ["2 of 2", "1 of 1", "1 of 2"]
    expect curie.texts(css(".filled .card > p")) == ["It already had 1 student."]
    expect curie.texts(css(".filled .person strong")) == ["cy"]
    curie.click("Spring theses")
    expect curie.texts(css(".seats")) == ["1 of 2", "1 of 1", "0 of 2"]
  })
}

fn places_left(tab: BrowserTab) -> List<Text> { tab.texts(css(".places-left")) }

test "while a follow-up is open, each size and load has the places that are left" with test_tabs {
  play(() => {
    school = half_placed_school_in_follow_up()
    cy = school.people["cy"].open_tab("/projects")
    expect cy.texts(css(".catalog h3")) == ["Atoms", "Polonium", "Radium"]
    expect places_left(cy) == ["1 place left", "2 places left", "0 places left"]
    cy.click("Add Radium")
    expect choices.ranked(cy) == ["Radium"]
    cy.click("Atoms")
    expect cy.texts(css(".limits .places-left")) == ["1 place left", "0 places left"]

    curie = school.people["curie"].open_tab("/")
    expect curie.has_text(css(".steps"), "You have 1 place left.")
    curie.click("My projects")
    expect places_left(curie) == ["0 places left", "2 places left", "1 place left"]
    curie.click("Edit Radium")
    expect places_left(curie) == ["0 places left"]

    close_round(school.coordinator)
    cy.visit("/projects")
    curie.visit("/my-projects")
    expect places_left(cy).is_empty() and places_left(curie).is_empty()
  })
}

fn warnings(tab: BrowserTab) -> List<Text> { tab.texts(css("strong.warning, small.warning")) }

test "wherever a student chooses or reviews a project, it says if its supervisor is full"
    with test_tabs {
  play(() => {
    school = half_placed_school_in_follow_up()
    cy = school.people["cy"].open_tab("/projects")
    expect cy.texts(css(".catalog strong")) == ["bohr", "bohr is full", "curie", "curie"]
    for title in ["Radium", "Atoms"] { cy.click("Add {title}") }
    expect cy.texts(css(".ranked small")) == ["curie", "bohr is full"]
    for path in ["/", "/projects/{school.ids["Atoms"]}"] {
      cy.visit(path)
      expect warnings(cy) == ["bohr is full"]
    }

    cy.visit("/projects/{school.ids["Radium"]}")
    expect warnings(cy).is_empty()

    if each(false, true) {
      choose_load(school.people["bohr"], 2)
    } else {
      close_round(school.coordinator)
    }

    cy.visit("/projects")
    expect warnings(cy).is_empty()
  })
}

test "a supervisor with no room isn't shown as missing a ranking" with test_tabs {
  play(() => {
    school = half_placed_school_in_follow_up()
    tab = school.coordinator.open_tab("/round")
    expect tab.texts(css(".stats dd")) == ["0 of 2", "0 of 1", "3", "1"]
    expect tab.texts(css(".supervisors tbody td")) == [
      "bohr", "1", "1", "0", "No room",
      "curie", "2", "2", "1", "Not yet",
    ]
    tab.click("Close the round")
    expect tab.has_text(css("dialog"), "1 supervisor has projects but no ranking")

    for (name, is_full) in [("bohr", true), ("curie", false)] {
      home = school.people[name].open_tab("/")
      expect home.has_text(css(".steps"), "You have no room left") == is_full
      expect home.count(css(".steps li:last-child .tick.done")) == Int(is_full)
    }
  })
}

fn missing_rankings(school: School) -> List<Text> {
  rows = school.coordinator.send(Server.progress.latest()).supervisors
  rows.filter(row => row.is_ranking_missing).map(row => row.name)
}

test "having room takes a place left in the load, and one on a project" {
  play(() => {
    school = half_placed_school_in_follow_up()
    choose_load(school.people["bohr"], 2)
    expect missing_rankings(school) == ["curie", "bohr"]
    school.withdraw("Polonium")
    _ = people.invited("dirac", :supervisor)  // who may yet advertise one
    expect missing_rankings(school) == ["bohr", "dirac"]
  })
}

fn offered_again(school: School) -> List<Text> {
  school.people["curie"].send(Server.projects.mine()).earlier.map(it => Text(it.advert.title))
}

test "a place counts after its student leaves, and its project is renamed and withdrawn"
    with test_tabs {
  play(() => {
    var school = half_placed_school()
    school.disable("ann")
    school.follow_up()
    school.reword("Radium", advert("Radon"))
    school.withdraw("Radium")
    close_round(school.coordinator)

    school.follow_up()
    expect offered_again(school).is_empty()
    curie = school.people["curie"].open_tab("/my-projects")
    curie.click("Restore Radon")
    expect offer_of(school, "curie") == ["load 2", "Radon 1", "Polonium 2"]
    expect places_left(curie) == ["0 places left", "2 places left", "1 place left"]
    first = school.coordinator.send(Server.report.of_round(1)).students[0]
    expect first.student == "ann" and first.project == "Radium"
  })
}

test "a new intake counts none of the earlier places" with test_tabs {
  play(() => {
    var school = half_placed_school()
    school.coordinator.send(Server.rounds.open(schedule(), :new_intake))
    expect offer_of(school, "curie") == ["load 1"] and offer_of(school, "bohr") == ["load 1"]
    school.people["curie"].open_tab("/my-projects").click("Advertise Radium again")
    school.people["cy"].open_tab("/projects").click("Add Radium")
    school.hand_in("curie", ["cy"], round: 2)
    close_round(school.coordinator)
    expect outcome_of(school, "cy") == ["Radium"]
    expect school.coordinator.open_tab("/round").texts(css(".loads li > *")) == ["curie", "1 of 1"]

    school.follow_up()
    school.reword("Radium", advert("Radon"))
    expect offered_again(school) == ["Polonium"]
  })
}

test "the next intake can advertise each project again, as it was last on offer" {
  play(() => {
    school = half_placed_school_in_follow_up()
    school.reword("Radium", advert("Radon"))
    school.withdraw("Polonium")
    close_round(school.coordinator)
    school.coordinator.send(Server.rounds.open(schedule(), :new_intake))
    expect offered_again(school) == ["Radon", "Polonium"]
  })
}
