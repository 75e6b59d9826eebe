// Each test plays a scene twice, changing only a secret. The outsiders then call every query and
// mutation, and the test fails if they're sent anything different. Unlike the proofs in
// secrecy.stet, these find a new export by themselves.
import server/scenarios { Reply, TestClient, anonymous }
import server/two_worlds
import ./account { signed_in }
import ./closing { close_round }
import ./main { play }
import ./people { invited, Invitee }
import ./projects { advert }
import ./rounds { lock_lists }
import ./school { contested_school, contested_school_before_lists, listed_school, School }
import ./state { Stage }
import ./rankings
import ./choices
import ./notes
import ./reminders

with scenarios

fn clients(school: School, names: [Str]) -> List<TestClient> {
  names.map(name => school.people[name])
}

// two_worlds can't make up these calls' arguments if nobody's attempt works.
fn try_projects(outsiders: [TestClient], project_id: Str) {
  for outsider in outsiders {
    _ = outsider.post_call(Server.projects.add(1, advert("Radon")))
    _ = outsider.post_call(
      Server.projects.change(project_id, Edit.of(advert("Radium"), advert("Radon")))
    )
  }
}

// Closing is left out, since whether ann is then placed does depend on the ranking.
test "nobody else can tell whom a supervisor has ranked" {
  set_time_limit(5m)
  two_worlds.run(
    play,
    worlds => {
      school = contested_school_before_lists()
      curie = school.people["curie"]
      school.hand_in("ann", ["Radium"])
      _ = worlds.secretly_either(
        owner: curie,
        outsiders: clients(school, ["ann", "bohr"]) + [school.coordinator],
        () => curie.post_call(Server.rankings.change(1, :add(school.ids["ann"]))),
        () => curie.post_call(Server.rankings.change(1, :add(school.ids["bo"]))),
      )
    },
    except: ["POST /_calls/closing/close"],
  )
}

// Curie gets ann and bo either way, since cy and di are below both.
test "a result says no more about a ranking than the placements do" {
  set_time_limit(5m)
  two_worlds.run(play, worlds => {
    school = contested_school()
    curie = school.people["curie"]
    _ = worlds.secretly_either(
      owner: curie,
      outsiders: clients(school, ["cy", "di"]),
      () => curie.post_call(Server.rankings.change(1, :move(school.ids["di"], school.ids["cy"]))),
      () => curie.post_call(Server.rankings.change(1, :remove(school.ids["di"]))),
    )

    close_round(school.coordinator)
    try_projects(clients(school, ["cy", "di"]), school.ids["Radium"])
  })
}

test "nobody else can tell what's on a student's list" {
  set_time_limit(5m)
  two_worlds.run(play, worlds => {
    school = contested_school_before_lists()
    ann = school.people["ann"]
    _ = worlds.secretly_either(
      owner: ann,
      outsiders: clients(school, ["bo", "curie"]) + [school.coordinator],
      () => ann.post_call(Server.choices.change(1, :add(school.ids["Radium"]))),
      () => ann.post_call(Server.choices.change(1, :add(school.ids["Atoms"]))),
    )
  })
}

test "nobody else can tell that a student has listed only withdrawn projects" {
  set_time_limit(5m)
  two_worlds.run(play, worlds => {
    school = contested_school_before_lists()
    ann = school.people["ann"]
    _ = worlds.secretly_either(
      owner: ann,
      outsiders: clients(school, ["bo", "bohr"]) + [school.coordinator],
      () => ann.post_call(Server.choices.change(1, :add(school.ids["Ether"]))),
      () => ann.post_call(Server.choices.change(1, :add(school.ids["Atoms"]))),
    )

    school.withdraw("Ether")
    _ = school.coordinator.send(Server.reminders.preview(1))
    _ = school.coordinator.send(Server.reminders.send(1))
  })
}

// Di isn't an applicant, and leaves the round that has one stage. So curie is only emailed if she
// has ranked nobody else.
test "nobody else can tell that a supervisor's ranking could place nobody" {
  set_time_limit(5m)
  stage = each(Stage.single, :listing)
  two_worlds.run(
    play,
    worlds => {
      school = listed_school(stage)
      (curie, coordinator) = (school.people["curie"], school.coordinator)
      outsiders = clients(school, ["bohr"]) + [coordinator]
      _ = worlds.secretly(
        owner: curie,
        outsiders: outsiders,
        () => curie.post_call(Server.rankings.change(1, :add(school.ids["ann"]))),
      )

      if stage == :listing { lock_lists(coordinator) } else { school.disable("di") }

      _ = coordinator.send(Server.reminders.preview(1))
      _ = coordinator.send(Server.reminders.send(1))
      try_projects(outsiders, school.ids["Radium"])
    },
    except: ["POST /_calls/closing/close"],
  )
}

// Either way, cy misses three choices and gets Atoms.
test "a result doesn't show anyone else which choices a student missed" {
  set_time_limit(5m)
  two_worlds.run(play, worlds => {
    school = contested_school()
    (cy, ids) = (school.people["cy"], school.ids)
    outsiders = clients(school, ["bo", "curie", "bohr"]) + [school.coordinator]
    _ = worlds.secretly_either(
      owner: cy,
      outsiders: outsiders,
      () => cy.post_call(Server.choices.change(1, :move(ids["Radium"], ids["Ether"]))),
      () => cy.post_call(Server.choices.change(1, :move(ids["X-rays"], ids["Ether"]))),
    )

    close_round(school.coordinator)
    expect school.coordinator.send(Server.report.of_round(1)).placed_by_choice == [1, 1, 0, 1]
    try_projects(outsiders, ids["Radium"])
  })
}

test "a ranking stays secret in the next round, even from a student who becomes a supervisor" {
  set_time_limit(5m)
  two_worlds.run(play, worlds => {
    var school = contested_school()
    (curie, ids) = (copy school.people["curie"], copy school.ids)
    _ = worlds.secretly_either(
      owner: curie,
      outsiders: clients(school, ["cy", "di"]) + [school.coordinator],
      () => curie.post_call(Server.rankings.change(1, :move(ids["di"], ids["cy"]))),
      () => curie.post_call(Server.rankings.change(1, :remove(ids["di"]))),
    )

    _ = curie.send(Server.rankings.mine())  // Not even curie can read it once the next round opens.
    school.open_second_round()
    school.set_side("cy", :supervisor)
  })
}

// Di isn't placed in the first round, whichever of their choices they drop.
test "a student's list stays secret in the next round" {
  set_time_limit(5m)
  two_worlds.run(play, worlds => {
    var school = contested_school()
    (di, ids) = (copy school.people["di"], copy school.ids)
    _ = worlds.secretly_either(
      owner: di,
      outsiders: clients(school, ["ed", "curie"]) + [school.coordinator],
      () => di.post_call(Server.choices.change(1, :remove(ids["Atoms"]))),
      () => di.post_call(Server.choices.change(1, :remove(ids["X-rays"]))),
    )

    school.open_second_round()
  })
}

// Di fills curie's load, so ed is told the same whether or not curie ranked them.
test "a second round's result says no more about a ranking than its placements do" {
  set_time_limit(5m)
  two_worlds.run(play, worlds => {
    var school = contested_school()
    school.open_second_round()
    curie = school.people["curie"]
    outsiders = clients(school, ["ed", "bohr"]) + [school.coordinator]
    _ = worlds.secretly(
      owner: curie,
      outsiders: outsiders,
      () => curie.post_call(Server.rankings.change(2, :add(school.ids["ed"]))),
    )

    close_round(school.coordinator)
    expect school.coordinator.send(Server.report.of_round(2)).placed_by_choice == [1]
    try_projects(outsiders, school.ids["Radon"])
  })
}

// Curie is full from the first round, so ed is told the same whether or not she ranked them.
test "a follow-up's result says no more about a ranking than the intake's placements do" {
  set_time_limit(5m)
  two_worlds.run(play, worlds => {
    var school = contested_school()
    close_round(school.coordinator)
    school.follow_up()
    school.hand_in("ed", ["Radium", "X-rays"], round: 2)
    (curie, outsiders) = (school.people["curie"], clients(school, ["ed", "bohr"]))
    _ = worlds.secretly(
      owner: curie,
      outsiders: outsiders,
      () => curie.post_call(Server.rankings.change(2, :add(school.ids["ed"]))),
    )

    close_round(school.coordinator)
    try_projects(outsiders, school.ids["Radium"])
  })
}

test "nobody else can tell the order of a list, before the lock or after it" {
  set_time_limit(5m)
  is_locked = each(false, true)
  two_worlds.run(
    play,
    worlds => {
      school = listed_school(:listing)
      (bo, ids) = (school.people["bo"], school.ids)
      outsiders = clients(school, ["ann", "curie"]) + [school.coordinator]
      _ = worlds.secretly_either(
        owner: bo,
        outsiders: outsiders,
        () => bo.post_call(Server.choices.change(1, :move(ids["Radium"], none))),
        () => bo.post_call(Server.choices.change(1, :move(ids["Polonium"], none))),
      )

      if is_locked { lock_lists(school.coordinator) }
      try_projects(outsiders, ids["Radium"])
    },
    except: ["POST /_calls/closing/close"],
  )
}

test "nobody else can tell who has listed a project until the lock" {
  set_time_limit(5m)
  two_worlds.run(
    play,
    worlds => {
      school = listed_school(:listing)
      cy = school.people["cy"]
      _ = worlds.secretly(
        owner: cy,
        outsiders: clients(school, ["dirac"]) + [school.coordinator],
        () => cy.post_call(Server.choices.change(1, :add(school.ids["Sea"]))),
      )
    },
    except: ["POST /_calls/rounds/lock"],
  )
}

test "after the lock, no student or other supervisor can tell who has listed a project" {
  set_time_limit(5m)
  two_worlds.run(play, worlds => {
    school = listed_school(:listing)
    (cy, outsiders) = (school.people["cy"], clients(school, ["ann", "curie", "bohr"]))
    _ = worlds.secretly(
      owner: cy,
      outsiders: outsiders,
      () => cy.post_call(Server.choices.change(1, :add(school.ids["Sea"]))),
    )

    lock_lists(school.coordinator)
    try_projects(outsiders, school.ids["Radium"])
  })
}

test "only a project's supervisor can tell that a student has sent a note about it" {
  set_time_limit(5m)
  two_worlds.run(play, worlds => {
    school = contested_school_before_lists()
    ann = school.people["ann"]
    _ = worlds.secretly(
      owner: ann,
      outsiders: clients(school, ["bo", "bohr"]) + [school.coordinator],
      () => ann.post_call(Server.notes.change(school.ids["Radium"], Edit.of("", "Could we meet?"))),
    )
  })
}

test "a student can't tell what another's email address is" {
  set_time_limit(5m)
  two_worlds.run(play, worlds => {
    (admin, (bo, _)) = (signed_in("admin"), invited("bo", :student))
    _ = worlds.secretly_either(
      owner: admin,
      outsiders: [bo, anonymous()],
      () => invite_ann("ann@example.com", admin),
      () => invite_ann("amy@example.com", admin),
    )

    try_projects([bo], "made up")
  })
}

fn invite_ann(email: Str, coordinator: TestClient) -> Reply {
  coordinator.post_call(Server.people.invite([Invitee { name: "Ann", email }], :student))
}
