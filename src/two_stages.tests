// Rounds that have two stages, and what the lock between them holds still.
import calls { Edit, Seen }
import test_tabs { css }
import server/scenarios { anonymous, becomes_true, wait }
import ./account { signed_in }
import ./choices { choose, ranked }
import ./closing { close_round }
import ./main { play }
import ./people { invited }
import ./projects { Advert, advert, advertise, choose_load }
import ./results { result_of }
import ./rounds { day, latest_round, lock_lists, opened, schedule }
import ./school { listed_school, School }
import ./state

with scenarios

test "any round can be opened with two stages, by a box that starts unticked" with test_tabs {
  play(() => {
    (kind, is_ticked) = (each("first", "Follow-up", "New intake"), each(false, true))
    if kind != "first" { close_round(opened()) }
    coordinator = signed_in("admin")
    tab = coordinator.open_tab("/round")
    if kind != "first" {
      tab.click("Open another round")
      tab.click(kind)
    }

    expect not tab.is_checked("Show supervisors their applicants")
    if is_ticked { tab.click("Show supervisors their applicants") }
    tab.type("Title", "Summer theses")
    tab.type("Lists are due", "2027-04-01")
    tab.click("Open the round")
    expect latest_round(coordinator).schedule.title == "Summer theses"
    expect latest_round(coordinator).stage == if is_ticked { :listing } else { :single }
  })
}

test "wherever students make their list, they're told what supervisors will see" with test_tabs {
  play(() => {
    is_two_stage = each(false, true)
    school = listed_school(if is_two_stage { :listing } else { :single })
    ann = school.people["ann"].open_tab("/")
    told = "each supervisor will see which of their own projects you listed, but never the order, though results may hint at it."
    for (path, promise) in [
      ("/", "Only you can see this."),
      ("/projects", "Only you can see this."),
      ("/projects/{school.ids["Sea"]}", "They can't see your list"),
    ] {
      ann.visit(path)
      expect ann.has_text(css("main"), told) == is_two_stage
      expect ann.has_text(css("main"), promise) != is_two_stage

      // A phone doesn't show the list beside the projects, so there the notice stands alone.
      expect ann.count(css("main > .two-stage")) == Int(is_two_stage and path != "/")
    }

    curie = school.people["curie"].open_tab("/students")
    expect curie.has_text(css("main"), "Their lists are private") != is_two_stage
    expect not anonymous().open_tab("/").has_text(css("main"), "private")
  })
}

test "a coordinator is warned and locks the lists, which everyone can then see" with test_tabs {
  play(() => {
    school = listed_school(:listing)
    tab = school.coordinator.open_tab("/round")
    expect not tab.is_visible("Close the round")
    tab.click("Lock students' lists")
    expect tab.has_text(css("dialog"), "1 student has no list")
    expect tab.has_text(css("dialog"), "This can't be undone.")
    tab.type("Rankings are due", "2027-02-27")
    tab.click("Lock the lists")
    expect tab.is_visible("That date has passed.")
    tab.type("Rankings are due", "2027-03-26")
    tab.click("Lock the lists")
    expect tab.is_visible("Close the round") and not tab.is_visible("Lock students' lists")

    status = "Lists locked Open Rankings are due on Mar 26, 2027"
    expect tab.texts(css("hgroup p")) == [status]
    for name in ["ann", "curie"] {
      expect school.people[name].open_tab("/").texts(css("hgroup p")) == [status]
    }

    tab.click("Change title or date")
    tab.type("Rankings are due", "2027-04-02")
    tab.click("Save")
    expect tab.texts(css("hgroup p")) == ["Lists locked Open Rankings are due on Apr 2, 2027"]
  })
}

test "a two-stage round is locked once, by a coordinator, before it's closed" {
  play(() => {
    school = listed_school(:listing)
    coordinator = school.coordinator
    expect close_round(coordinator) fails e
      and e.message == "Lock students' lists before you close the round."
    locking = Server.rounds.lock(Seen.of(latest_round(coordinator)), day("2027-03-26"))
    expect school.people["curie"].send(locking) fails e and e.kind is :forbidden

    coordinator.send(locking)
    expect lock_lists(coordinator, due: "2027-04-02") fails e
      and e.message == "Students' lists are already locked."
    expect latest_round(coordinator).schedule == schedule(due: "2027-03-26")

    close_round(coordinator)
    coordinator.send(Server.rounds.open(schedule(), :follow_up, is_two_stage: true))
    expect coordinator.send(locking) fails e and e.message == "That round has already closed."
    expect latest_round(coordinator).stage == :listing
  })
}

test "lists aren't locked if their date was moved since the coordinator looked" {
  play(() => {
    coordinator = opened(is_two_stage: true)
    locking = Server.rounds.lock(Seen.of(latest_round(coordinator)), day("2027-03-26"))
    _ = coordinator.send(
      Server.rounds.reschedule(1, Edit.of(schedule(), schedule(due: "2027-04-01")))
    )
    expect coordinator.send(locking) fails e and e.code == "changed_elsewhere"
  })
}

test "rankings can't be due on the round's own date once that has passed" {
  play(() => {
    _ = opened(is_two_stage: true)
    wait(480h)
    expect lock_lists(signed_in("admin"), due: "2027-03-19") fails e
      and e.message == "That date has passed."
  })
}

test "a round with one stage can't be locked" with test_tabs {
  play(() => {
    coordinator = opened()
    expect not coordinator.open_tab("/round").is_visible("Lock students' lists")
    expect lock_lists(coordinator) fails e
      and e.message == "This round doesn't have two stages, so it can't be locked."
    close_round(coordinator)
  })
}

const too_late = "Students' lists are locked, so yours can no longer be changed."

test "a list can't be changed after the lock, even from a screen that was open" with test_tabs {
  play(() => {
    school = listed_school(:listing)
    tab = school.people["ann"].open_tab("/projects")
    tab.set_network(:offline)
    lock_lists(school.coordinator)
    tab.click(each("Add Sea", "Move Atoms up", "Remove Radium"))
    tab.set_network(:ok)
    expect becomes_true(10s, () => tab.has_text(css("body"), too_late))
    expect becomes_true(15s, () => tab.is_visible("Locked"))
    expect ranked(tab) == ["Radium", "Atoms"] and tab.count(css("main button")) == 0
    expect tab.has_text(css(".two-stage"), "Lists are locked.")
    expect tab.has_text(css(".two-stage"), "never the order, though results may hint at it.")
  })
}

test "nobody starts a list after the lock, but notes and profiles can be changed" with test_tabs {
  play(() => {
    school = listed_school(:locked)
    (di, radium) = (school.people["di"], school.ids["Radium"])
    for student in [di, invited("ed", :student).0] {
      expect choose(student, [radium]) fails e and e.message == too_late
    }

    tab = di.open_tab("/")
    expect tab.has_text(css(".steps"), "You've listed 0 of the 4 on offer. Lists are locked")
    tab.click("Edit profile")
    tab.type("About you", "I like radium.")
    tab.click("Save profile")
    tab.visit("/projects/{radium}")
    expect not tab.is_visible("Add Radium")
    tab.type("Your note", "Could we meet?")
    tab.click("Send note")

    curie = school.people["curie"].open_tab("/students")
    expect curie.is_visible("Could we meet?") and curie.is_visible("I like radium.")
  })
}

test "nobody advertises after the lock, but projects and loads can be changed" with test_tabs {
  play(() => {
    school = listed_school(:locked)
    curie = school.people["curie"]
    expect advertise(curie, "Radon") fails e
      and e.message == "Students' lists are locked, so nobody could list a new project."

    tab = curie.open_tab("/my-projects")
    expect not tab.is_visible("Advertise a project")
    tab.click("Edit Radium")
    tab.type("Places", "2")
    tab.click("Save")
    choose_load(curie, 3)
    offer = curie.send(Server.projects.mine())
    expect offer.load == 3 and offer.projects.map(it => it.advert.size) == [2, 2]

    close_round(school.coordinator)
    school.coordinator.send(Server.rounds.open(schedule(), :new_intake, is_two_stage: true))
    tab.reload()
    expect tab.is_visible("Advertise Radium again")
    lock_lists(school.coordinator)
    expect becomes_true(15s, () => not tab.is_visible("Advertise Radium again"))
  })
}

test "a supervisor is told that no project can be added just while an open round is locked"
    with test_tabs {
  play(() => {
    stage = each(state.Stage.all)
    school = listed_school(stage)
    tab = school.people["curie"].open_tab("/")
    expect tab.has_text(css(".steps"), "No more can be added") == (stage == :locked)
    tab.click("My projects")
    expect tab.has_text(css("main"), "nobody could list a new project") == (stage == :locked)
    expect tab.has_text(css("main"), "Advertise as many as you like.") == (stage != :locked)

    if stage == :listing { return }
    close_round(school.coordinator)
    tab.reload()
    expect tab.texts(css(".alert")) == ["Projects can only be changed while a round is open."]
    expect tab.has_text(css("main"), "Advertise as many as you like.")
  })
}

// ## What students listed

const stays_as_listed = "Students' lists are locked, so a project's title, area, method and description can no longer be changed."

fn atoms() -> Advert { advert("Atoms", size: 2) }

fn saved_atoms(school: School) -> Advert {
  school.people["bohr"].send(Server.projects.one(school.ids["Atoms"])).advert
}

test "after the lock, a project can be resized, withdrawn and restored, but not rewritten" {
  play(() => {
    school = listed_school(:locked)
    for rewritten in [
      Advert { ..atoms(), title: "Glaciers" },
      Advert { ..atoms(), area: :climate },
      Advert { ..atoms(), method: :observation },
      Advert { ..atoms(), description: "All about ice." },
      Advert { ..atoms(), title: "Glaciers", size: 3 },
    ] {
      expect school.reword("Atoms", rewritten) fails e and e.message == stays_as_listed
      expect saved_atoms(school) == atoms()
    }

    school.reword("Atoms", advert("Atoms", size: 3))
    school.withdraw("Atoms")
    school.restore("Atoms")
    school.hand_in("bohr", ["cy"])
    close_round(school.coordinator)
    expect result_of(school.people["cy"]).place?.advert == advert("Atoms", size: 3)
  })
}

test "the screen for editing says why only the size can be changed after the lock" with test_tabs {
  play(() => {
    (school, is_locked) = (listed_school(:listing), each(false, true))
    description: state.Prose = each("", " Two lines,\r\nas they were pasted. ")
    school.reword("Atoms", Advert { ..atoms(), description })
    if is_locked { lock_lists(school.coordinator) }
    tab = school.people["bohr"].open_tab("/my-projects")
    tab.click("Edit Atoms")
    expect tab.has_text(css("main"), "Students' lists are locked") == is_locked
    for field in ["Title", "Area", "Method", "Description"] {
      expect tab.is_disabled(field) == is_locked
    }

    tab.type("Places", "3")
    tab.click("Save")
    expect saved_atoms(school) == Advert { ..atoms(), description, size: 3 }
  })
}

test "a form from before the lock saves nothing until its rewriting is taken back" with test_tabs {
  play(() => {
    school = listed_school(:listing)
    tab = school.people["bohr"].open_tab("/my-projects/edit/{school.ids["Atoms"]}")
    tab.type("Title", "Glaciers")
    tab.type("Places", "3")
    if each(false, true) { tab.set_network(:offline) }
    lock_lists(school.coordinator)
    wait(5s)
    tab.click("Save")
    tab.set_network(:ok)
    expect becomes_true(15s, () => tab.is_visible(stays_as_listed))
    expect saved_atoms(school) == atoms()

    if each(false, true) {
      tab.type("Title", "Atoms")
    } else {
      tab.click("Cancel")
      tab.click("Edit Atoms")
      tab.type("Places", "3")
    }

    tab.click("Save")
    expect saved_atoms(school) == advert("Atoms", size: 3)
  })
}

test "a project can be renamed until its own round is locked" {
  play(() => {
    var school = listed_school(:listing)
    school.reword("Atoms", advert("Ions"))
    lock_lists(school.coordinator)
    school.hand_in("bohr", ["cy"])
    close_round(school.coordinator)

    school.follow_up(is_two_stage: true)
    school.reword("Ions", advert("Plasmas"))
    lock_lists(school.coordinator)
    expect school.reword("Ions", advert("Glaciers")) fails e and e.message == stays_as_listed
    expect result_of(school.people["cy"]).place?.advert == advert("Ions")
  })
}
