import calls
import tasks
import test_tabs { BrowserTab, css }
import server/scenarios { TestClient, becomes_true, checkpoint, kill, start, wait }
import ./choices { choose }
import ./closing { close_round }
import ./main { play }
import ./people { invited }
import ./projects { advertise, choose_load }
import ./rankings { rank }
import ./rounds { latest_round, schedule }
import ./school {
  contested_lists, contested_school, contested_school_before_lists, count_mail_to, listed_school,
  School,
}
import ./home

with scenarios

pub fn result_of(student: TestClient, round: Int? = none) -> StudentResult {
  standing = student.send(Server.home.overview(round))?.standing
  some(:student_result(found)) = standing else panic("they have no result")
  found
}

fn places(school: School) -> List<Text> {
  ["ann", "bo", "cy", "di", "ed"].map(
    name => "{result_of(school.people[name]).place?.advert.title else "none"}"
  )
}

const expected_places: List<Text> = ["Radium", "X-rays", "Atoms", "none", "none"]

pub fn reasons(tab: BrowserTab) -> List<Text> { tab.texts(css(".missed .reason")) }

test "each student sees their place, and what blocked each higher choice" with test_tabs {
  play(() => {
    school = contested_school()
    close_round(school.coordinator)

    ann = school.people["ann"].open_tab("/")
    expect ann.texts(css(".result h2")) == ["Radium"]
      and ann.is_visible("You've been placed on your 1st choice")
    expect reasons(ann).is_empty()

    cy = school.people["cy"].open_tab("/")
    expect cy.texts(css(".result h2")) == ["Atoms"]
      and cy.is_visible("You've been placed on your 4th choice")
    expect cy.texts(css(".result .person strong")) == ["bohr"]
    expect cy.texts(css(".missed .rank")) == ["1", "2", "3"]
    expect cy.texts(css(".missed h3")) == ["Ether", "X-rays", "Radium"]
    expect cy.texts(css(".missed .badge")) == ["Withdrawn", "Supervisor's load", "Project's size"]
    expect reasons(cy) == [
      "It was withdrawn before the round closed.",
      "The project had room, but curie takes 2 students in all, and that load was filled.",
      "Its only place went to another student.",
    ]
  })
}

test "a student who has no place is told why" with test_tabs {
  play(() => {
    school = contested_school()
    close_round(school.coordinator)

    di = school.people["di"].open_tab("/")
    expect di.is_visible("You weren't placed in this round")
    expect di.texts(css(".missed .badge")) == ["No offer", "Supervisor's load"]
    expect school.people["ed"].open_tab("/").has_text(css(".result"), "Your list was empty")
    expect invited("flo", :student).0.open_tab("/").is_visible("You aren't in this round.")
  })
}

test "a student is told if a supervisor took nobody, or a larger project filled" with test_tabs {
  play(() => {
    school = contested_school()
    choose_load(school.people["curie"], 0)
    close_round(school.coordinator)
    expect reasons(school.people["di"].open_tab("/")) == [
      "Its 2 places went to other students.",
      "The project had room, but curie took no students in this round.",
    ]
  })
}

test "a lowered load blocks a project that has room, and a reordered list counts" with test_tabs {
  play(() => {
    school = listed_school(:single)
    (bo, ids) = (school.people["bo"], school.ids)
    choose_load(school.people["curie"], 1)
    school.hand_in("curie", ["bo", "ann"])
    school.hand_in("bohr", ["cy", "ann"])
    bo.send(Server.choices.change(1, :move(ids["Polonium"], ids["Radium"])))
    school.withdraw("Sea")
    since = checkpoint()
    close_round(school.coordinator)

    expect result_of(bo).place?.advert.title == "Polonium"
    expect result_of(school.people["cy"]).place?.advert.title == "Atoms"
    ann = school.people["ann"].open_tab("/")
    expect ann.is_visible("You weren't placed in this round")
    expect ann.texts(css(".missed h3, .missed .badge"))
      == ["Radium", "Supervisor's load", "Atoms", "Supervisor's load"]

    wait(1m)
    for name in school.people.keys() { expect count_mail_to(name, since) == Int(name != "dirac") }
  })
}

test "a supervisor sees their own students as soon as the round closes" with test_tabs {
  play(() => {
    school = contested_school()
    curie = school.people["curie"].open_tab("/")
    close_round(school.coordinator)
    expect becomes_true(15s, () => curie.is_visible("You have 2 students"))
    expect curie.texts(css(".filled h3")) == ["Radium", "X-rays"]
    expect curie.texts(css(".filled .seats")) == ["1 of 1", "1 of 2"]
    expect curie.count(css(".filled .dots i")) == 3 and curie.count(css(".filled .taken")) == 2
    expect curie.texts(css(".filled .person strong")) == ["ann", "bo"]

    bohr = school.people["bohr"].open_tab("/")
    expect bohr.texts(css(".result .seats")) == ["1 of 3"]
      and bohr.texts(css(".filled h3")) == ["Atoms"]
  })
}

test "the places are the same if the lists arrive in reverse, or all at once" {
  play(() => {
    school = contested_school_before_lists()
    if each(false, true) {
      for (author, list) in contested_lists.reversed() { school.hand_in(author, list) }
    } else {
      _ = tasks.map_index(
        contested_lists.size,
        i => school.hand_in(contested_lists[i].0, contested_lists[i].1),
      )
    }

    school.withdraw("Ether")
    close_round(school.coordinator)
    expect places(school) == expected_places
  })
}

test "a change that races the closing is either counted or refused" {
  play(() => {
    school = contested_school()
    closing = Server.closing.close(calls.Seen.of(latest_round(school.coordinator)))
    removing = Server.choices.change(1, :remove(school.ids["Radium"]))
    simulate(only: [], () => {
      replies = tasks.map_index(3, i => {
        if i == 1 {
          school.people["ann"].post_call(removing)
        } else {
          school.coordinator.post_call(closing)
        }
      })

      expect (replies[0].status() == 200) != (replies[2].status() == 200)
      without_ann: List<Text> = ["none", "Radium", "X-rays", "none", "none"]
      expect places(school)
        == if replies[1].status() == 200 { without_ann } else { expected_places }
    })
  })
}

test "a round closes once and in full, even if the server crashes or its disk fails" {
  set_time_limit(3m)
  play(() => {
    school = contested_school()
    closing = Server.closing.close(calls.Seen.of(latest_round(school.coordinator)))
    same_call = school.coordinator.with_header("idempotency-key", "closing")
    _ = simulate(() => same_call.post_call(closing))
    same_call.send(closing)
    kill()
    start([])
    expect places(school) == expected_places
  })
}

test "those who have left are left out, and their places go to others" {
  play(() => {
    school = contested_school()
    school.set_side("ann", none)
    school.disable("bohr")
    close_round(school.coordinator)
    expect result_of(school.people["bo"]).place?.advert.title == "Radium"
    expect result_of(school.people["di"]).missed.map(it => it.obstacle)
      == [:withdrawn, :supervisor_full]
  })
}

test "results can still be read when the next round opens" with test_tabs {
  play(() => {
    school = contested_school()
    close_round(school.coordinator)
    school.coordinator.send(Server.rounds.open(schedule(title: "Second chance"), :new_intake))
    expect school.people["bo"].open_tab("/").texts(css(".result h2")) == ["X-rays"]

    di = school.people["di"].open_tab("/")
    expect di.texts(css("h1")) == ["Second chance"]
    di.click("Spring theses")
    expect di.texts(css(".missed h3")) == ["Atoms", "X-rays"]

    // Last round's projects can be read, but not chosen.
    di.click("Atoms")
    expect di.is_visible("All about Atoms.")
      and not di.is_visible("Add Atoms")
      and not di.is_visible("Your note")
    choosing = Server.choices.change(2, :add(school.ids["Atoms"]))
    expect school.people["di"].send(choosing) fails e
      and e.message == "That project is no longer on offer."
  })
}

test "a later round has its own limits, and a place in it doesn't show in an earlier one" {
  play(() => {
    school = contested_school()
    (curie, di, ed) = (school.people["curie"], school.people["di"], school.people["ed"])
    close_round(school.coordinator)
    school.coordinator.send(Server.rounds.open(schedule(), :new_intake))
    radon = advertise(curie, "Radon", size: 2, round: 2)
    for student in [copy di, copy ed] { choose(student, [radon], round: 2) }
    rank(curie, [school.ids["di"], school.ids["ed"]], round: 2)
    close_round(school.coordinator)

    // Curie's load was 2, and is now 1.
    expect result_of(di).place?.advert.title == "Radon"
    expect result_of(ed).missed.map(it => it.obstacle) == [:supervisor_full]
    expect result_of(di, round: 1).place is none
  })
}
