// Who is shown a supervisor's applicants.
import calls { Edit, Seen }
import tasks
import test_tabs { BrowserTab, css }
import server/scenarios { becomes_true }
import ./choices { ranked }
import ./closing { close_round }
import ./main { play }
import ./projects { choose_load }
import ./results { reasons, result_of }
import ./rounds { day, latest_round, lock_lists }
import ./school { listed_school, listed_school_after_closing, School }
import ./state { Stage }
import ./notes
import ./progress
import ./rankings
import ./home

with scenarios

// Each applicant's name, and then the projects that they listed.
pub fn applicants_on(tab: BrowserTab) -> Text {
  tab.texts(css(".applicants h3, .applicants .listed strong")).join(" ")
}

fn shown_to(school: School, supervisor: Str) -> Text {
  applicants_on(school.people[supervisor].open_tab("/students"))
}

// Curie's, bohr's and dirac's, as the coordinator is sent them.
fn counted(school: School) -> List<Int?> {
  school.coordinator.send(Server.progress.latest()).supervisors.map(row => row.applicants)
}

fn others_on(tab: BrowserTab) -> List<Text> { tab.texts(css(".others h3")) }

test "once lists are locked, each supervisor sees their applicants first" with test_tabs {
  play(() => {
    school = listed_school(:listing)
    curie = school.people["curie"].open_tab("/students")
    expect curie.texts(css("main h2")) == ["Your ranking"]
    expect curie.texts(css(".ranked small")) == ["di@example.com"]

    lock_lists(school.coordinator)
    expect becomes_true(15s, () => applicants_on(curie) == "ann Radium bo Polonium Radium")
    expect curie.texts(css("main h2")) == ["Applicants", "Other students", "Your ranking"]
    expect others_on(curie) == ["cy", "di"]
    for name in ["bo", "cy"] { curie.click("Add {name}") }
    expect ranked(curie) == ["di", "bo", "cy"]
    expect curie.texts(css(".ranked small"))
      == ["Hasn't applied", "bo@example.com", "Hasn't applied"]
    curie.type("Search students", "bo")
    expect applicants_on(curie) == "bo Polonium Radium" and others_on(curie).is_empty()

    expect shown_to(school, "bohr") == "ann Atoms cy Atoms"
    dirac = school.people["dirac"].open_tab("/students")
    expect dirac.is_visible("You have no applicants.")
    expect others_on(dirac) == ["ann", "bo", "cy", "di"]
  })
}

test "a note doesn't make an applicant, or move one up" with test_tabs {
  play(() => {
    school = listed_school(:locked)
    for name in ["di", "bo"] {
      _ = school.people[name].send(Server.notes.change(school.ids["Radium"], Edit.of("", "Hello")))
    }

    curie = school.people["curie"].open_tab("/students")
    expect applicants_on(curie) == "ann Radium bo Polonium Radium"
    expect others_on(curie) == ["di", "cy"]
  })
}

test "applicants follow withdrawals, and students who leave and come back" with test_tabs {
  play(() => {
    school = listed_school(:locked)
    school.withdraw("Radium")
    expect shown_to(school, "curie") == "bo Polonium" and counted(school) == [1, 2, 0]
    school.restore("Radium")
    expect shown_to(school, "curie") == "ann Radium bo Polonium Radium"

    school.disable("cy")
    expect shown_to(school, "bohr") == "ann Atoms" and counted(school) == [2, 1, 0]
    school.enable("cy")
    expect shown_to(school, "bohr") == "ann Atoms"
    school.set_side("cy", :student)
    expect shown_to(school, "bohr") == "ann Atoms cy Atoms"
  })
}

// What a supervisor's home screen says about their ranking, and whether that's ticked.
fn ranking_step(school: School, supervisor: Str) -> Text {
  tab = school.people[supervisor].open_tab("/")
  is_done = tab.count(css(".steps li:last-child .tick.done")) == 1
  "{tab.texts(css(".steps p"))[2]} {if is_done { "Done" } else { "To do" }}"
}

test "a supervisor is told how many applicants they've ranked, and one earns the tick"
    with test_tabs {
  play(() => {
    school = listed_school(:locked)
    only_those = "Only those can be placed with you."
    expect ranking_step(school, "curie")
      == "You've ranked 0 of your 2 applicants. {only_those} To do"
    expect ranking_step(school, "bohr")
      == "You've ranked 0 of your 2 applicants. {only_those} To do"
    expect ranking_step(school, "dirac")
      == "You have no applicants, so you needn't rank anyone. Done"
    tab = school.coordinator.open_tab("/round")
    expect tab.texts(css(".supervisors .status")) == ["Not yet", "Made", "No applicants"]

    school.hand_in("curie", ["bo", "cy"])
    expect ranking_step(school, "curie")
      == "You've ranked 1 of your 2 applicants. {only_those} Done"
    tab.reload()
    expect tab.texts(css(".supervisors .status")) == ["Not yet", "Made", "No applicants"]
  })
}

test "a coordinator sees the numbers, and a supervisor with none has no ranking due"
    with test_tabs {
  play(() => {
    school = listed_school(:listing)
    tab = school.coordinator.open_tab("/round")
    expect not tab.has_text(css("main"), "Applicants")
      and tab.texts(css(".stats dd"))[1] == "1 of 3"
    lock_lists(school.coordinator)
    expect becomes_true(15s, () => tab.texts(css(".stats dd"))[1] == "1 of 2")
    expect tab.texts(css(".supervisors tbody td")) == [
      "bohr", "1", "1", "1", "2", "Not yet",
      "curie", "2", "2", "2", "2", "Made",
      "dirac", "1", "1", "1", "0", "No applicants",
    ]
    tab.click("Close the round")
    expect tab.has_text(css("dialog"), "1 supervisor has projects but no ranking")
  })
}

// Once lists are locked, bohr has two applicants and dirac has none.
test "a supervisor with no room needn't rank at any stage, but having no applicants is said first"
    with test_tabs {
  set_time_limit(2m)
  play(() => {
    stage = each(Stage.all)
    school = listed_school(stage)
    for name in ["bohr", "dirac"] { choose_load(school.people[name], 0) }
    no_room = "You have no room left, so you needn't rank anyone unless you make some. Done"
    shown = school.coordinator.open_tab("/round").texts(css(".supervisors .status"))
    if stage == :locked {
      expect shown == ["No room", "Made", "No applicants"]
      expect ranking_step(school, "bohr") == "You've ranked 0 of your 2 applicants. {no_room}"
      expect ranking_step(school, "dirac")
        == "You have no applicants, so you needn't rank anyone. Done"
    } else {
      expect shown == ["No room", "Made", "No room"] and ranking_step(school, "bohr") == no_room
    }
  })
}

test "a ranking that's only due after the lock is shown as missing before it" with test_tabs {
  play(() => {
    school = listed_school(:listing)
    expect school.coordinator.open_tab("/round").texts(css(".supervisors .status"))
      == ["Not yet", "Made", "Not yet"]
    expect ranking_step(school, "dirac")
      == "You've ranked 0 of 4. Only those can be placed with you. To do"
  })
}

fn expect_no_applicants(school: School) {
  curie = school.people["curie"]
  expect counted(school) == [none, none, none]
    and curie.send(Server.rankings.mine()).applicants is none
  if curie.send(Server.home.overview(1))?.standing is some(:offering(progress)) {
    expect progress.applicants is none
  }
}

test "nobody is sent an applicant or a count before the lock, or ever in a round with one stage" {
  play(() => {
    stage = each(Stage.single, :listing)
    school = listed_school(stage)
    expect_no_applicants(school)
    if stage == :listing { return }
    close_round(school.coordinator)
    expect_no_applicants(school)
  })
}

test "closing uses the locked lists, and keeps the applicants that it had" with test_tabs {
  play(() => {
    school = listed_school_after_closing(:locked)
    places = ["ann", "bo", "cy", "di"].map(
      name => "{result_of(school.people[name]).place?.advert.title else "none"}"
    )
    expect places == ["none", "Radium", "Atoms", "none"]
    expect reasons(school.people["ann"].open_tab("/")) == [
      "Its only place went to another student.",
      "The project had room, but bohr takes 1 student in all, and that load was filled.",
    ]

    school.disable("cy")
    expect shown_to(school, "bohr") == "ann Atoms cy Atoms" and counted(school) == [2, 2, 0]
  })
}

test "whoever was out at closing neither is nor has an applicant once they're back" with test_tabs {
  play(() => {
    school = listed_school(:locked)
    for name in ["bohr", "bo"] { school.set_side(name, none) }
    close_round(school.coordinator)
    school.set_side("bohr", :supervisor)
    school.set_side("bo", :student)
    expect shown_to(school, "bohr") == "" and shown_to(school, "curie") == "ann Radium"
  })
}

test "a two-stage follow-up starts unlocked, and has its own applicants" with test_tabs {
  play(() => {
    var school = listed_school_after_closing(:locked)
    school.follow_up(is_two_stage: true)
    di = school.people["di"].open_tab("/projects")
    expect di.texts(css(".catalog h3, .catalog .places-left, .catalog strong.warning")) == [
      "Atoms", "1 place left", "bohr is full",
      "Polonium", "2 places left",
      "Radium", "0 places left",
      "Sea", "1 place left",
    ]
    di.click("Add Atoms")
    school.hand_in("ann", ["Polonium"], round: 2)
    expect shown_to(school, "curie") == ""

    lock_lists(school.coordinator)
    expect shown_to(school, "curie") == "ann Polonium" and shown_to(school, "bohr") == "di Atoms"
    expect school.coordinator.open_tab("/round").texts(css(".supervisors .status"))
      == ["No room", "Not yet", "No applicants"]
    expect ranking_step(school, "bohr")
      == "You've ranked 0 of your 1 applicant. You have no room left, so you needn't rank anyone unless you make some. Done"
  })
}

test "a change that races the lock is either refused, or saved and shown to its supervisor" {
  play(() => {
    school = listed_school(:listing)
    (students, adding) =
      (["ann", "bo", "cy", "di"], Server.choices.change(1, :add(school.ids["Sea"])))
    locking = Server.rounds.lock(Seen.of(latest_round(school.coordinator)), day("2027-03-26"))
    statuses = tasks.map_index(5, turn => match turn {
      2 => school.coordinator.post_call(locking).status()
      0..=1 => school.people[students[turn]].post_call(adding).status()
      else => school.people[students[turn - 1]].post_call(adding).status()
    })

    expect statuses[2] == 200 and statuses.all(status => status is 200 | 403)
    accepted = (statuses[..2] + statuses[3..]).map(status => status == 200)
    shown = school.people["dirac"].send(Server.rankings.mine()).applicants else panic("it's locked")
    expect students.map(name => shown.any(it => it.id == school.ids[name])) == accepted
  })
}
