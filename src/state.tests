// These tests break each rule in rules.stet on purpose. The mutations never do, so nothing else
// would notice if a rule were weakened or removed.
import ./private_lists { save_list }
import ./projects { advert }
import ./rounds { schedule }

fn open_round() -> Round { Round { schedule: schedule() } }
fn closed_round() -> Round { Round { schedule: schedule(), closed_at: Moment.epoch() } }

fn project(round: Int, supervisor_id: Str) -> Project {
  Project { round, supervisor_id, advert: advert("Radium") }
}

// Round 1 has closed, and round 2 is open. Curie has a load of 1, and projects of 1 place.
fn sample_state() -> State {
  var db = State {}
  db.rounds.put(1, closed_round())
  db.rosters.put(1, Roster { people: Map() })
  db.rounds.put(2, open_round())
  for id in ["curie", "bohr"] {
    db.participants.put(id, Participant { side: :supervisor, email: id })
  }

  for id in ["ann", "bo"] {
    db.participants.put(id, Participant { side: :student, email: id })
  }

  db.projects.put("past", project(1, "curie"))
  db.projects.put("radium", project(2, "curie"))
  db.projects.put("xrays", project(2, "curie"))
  for id in ["ann", "bo", "cy"] { save_list(edit db.choices, (2, id), ["radium", "xrays"]) }
  save_list(edit db.choices, (2, "di"), ["xrays"])
  save_list(edit db.rankings, (2, "curie"), ["ann", "bo", "di", "ed"])
  db.placements.put("ed", Placement { round: 1, project_id: "past", supervisor_id: "curie" })
  db
}

// Returns whether the rules let this user make the edit. "cora" is the coordinator.
fn is_allowed(user_id: Str, make_edit: fn(edit State)) -> Bool {
  broken_rule(user_id, make_edit) is none
}

fn broken_rule(user_id: Str, make_edit: fn(edit State)) -> Text? {
  broken_rule_from(sample_state(), user_id, make_edit)
}

fn broken_rule_from(before: State, user_id: Str, make_edit: fn(edit State)) -> Text? {
  role: Role = if user_id == "cora" { :coordinator } else { :member }
  var after = copy before, tx = saved_state.fake_tx(user_id, Moment.epoch(), role.rank())
  make_edit(edit after)
  saved_state.run_rules(before, after, edit tx)
  tx.broken_rule.map(rule => "{rule.text()}")
}

test "only a coordinator sets someone else's name" {
  expect is_allowed(each("ann", "cora"), db => db.names.put("ann", "Ann"))
  expect not is_allowed("bo", db => db.names.put("ann", "Ann"))
}

test "everyone who was in a closed round keeps a name" {
  var before = sample_state()
  before.rosters.put(1, Roster { people: before.participants.all().to_map() })
  id = each("ann", "curie", "newcomer")
  before.names.put(id, "A name")
  expect (broken_rule_from(before, "cora", db => db.names.remove(id)) is none) == (id == "newcomer")
}

test "only a coordinator lets people take part" {
  supervisor = Participant { side: :supervisor, email: "ann@example.com" }
  expect is_allowed("cora", db => db.participants.put("ann", supervisor))
  expect not is_allowed("ann", db => db.participants.put("ann", supervisor))
}

test "only a coordinator closes a round" {
  expect is_allowed("cora", db => db.rounds.put(2, closed_round()))
  expect not is_allowed("ann", db => db.rounds.put(2, closed_round()))
}

test "a closed round never changes" {
  expect not is_allowed("cora", db => db.rounds.put(1, open_round()))
}

test "each round opens after the last has closed, and is kept" {
  expect not is_allowed("cora", db => db.rounds.put(3, open_round()))
  expect not is_allowed("cora", db => db.rounds.remove(2))
  number = each(3, 4)
  expect (number == 3) == is_allowed("cora", db => {
    db.rounds.put(2, closed_round())
    db.rounds.put(number, open_round())
  })
}

test "a round starts an intake or joins the last round's, and stays in it" {
  expect not is_allowed("cora", db => db.rounds.put(2, Round {
    ..open_round(),
    earlier_rounds: [1],
  }))

  earlier = each(1, 2)
  expect (earlier == 2) == is_allowed("cora", db => {
    db.rounds.put(2, closed_round())
    db.rounds.put(3, Round { ..open_round(), earlier_rounds: [earlier] })
  })
}

fn state_in(stage: Stage) -> State {
  var db = sample_state()
  db.rounds.put(2, Round { ..open_round(), stage })
  db
}

test "only a two-stage round is locked, for good, and it isn't closed until it has been" {
  (was, now) = (each(Stage.all), each(Stage.all))
  staging = broken_rule_from(state_in(was), "cora", db => db.rounds.put(2, Round {
    ..open_round(),
    stage: now,
  }))

  expect (staging is none) == (was == now or (was == :listing and now == :locked))
  closing = broken_rule_from(state_in(was), "cora", db => db.rounds.put(2, Round {
    ..closed_round(),
    stage: now,
  }))

  expect (closing is none) == (was == now and was != :listing)
  expect (now != :locked) == is_allowed("cora", db => {
    db.rounds.put(2, closed_round())
    db.rounds.put(3, Round { ..open_round(), stage: now })
  })
}

test "once a round is locked, no student's list changes, though a ranking can" {
  before = state_in(each(Stage.all))
  list: List<Text> = each(["xrays", "radium"], [])
  expect (broken_rule_from(before, "ann", db => save_list(edit db.choices, (2, "ann"), list))
      is not none)
    == (before.stage_of(2) == :locked)
  expect broken_rule_from(before, "curie", db => {
    db.projects.put("radium", Project { ..project(2, "curie"), is_withdrawn: true })
    save_list(edit db.rankings, (2, "curie"), ["ann"])
  }) is none
}

test "once a round is locked, no project is added" {
  before = state_in(each(Stage.all))
  expect (broken_rule_from(before, "curie", db => db.projects.put("new", project(2, "curie")))
      is not none)
    == (before.stage_of(2) == :locked)
}

test "once a round is locked, a project only changes in its size and whether it's withdrawn" {
  (before, radium) = (state_in(each(Stage.all)), project(2, "curie"))
  (edited, is_rewritten) = each(
    (Advert { ..radium.advert, title: "Radon" }, true),
    (Advert { ..radium.advert, area: :climate }, true),
    (Advert { ..radium.advert, method: :observation }, true),
    (Advert { ..radium.advert, description: "" }, true),
    (Advert { ..radium.advert, size: 2 }, false),
  )
  changed = Project { ..radium, advert: edited, is_withdrawn: each(false, true) }
  expect (broken_rule_from(before, "curie", db => db.projects.put("radium", changed)) is not none)
    == (is_rewritten and before.stage_of(2) == :locked)
}

test "only its supervisor changes a project, and only while its round is open" {
  expect is_allowed("curie", db => db.projects.put("new", project(2, "curie")))
  expect not is_allowed("curie", db => db.projects.put("new", project(1, "curie")))
  expect not is_allowed("curie", db => db.projects.put("past", project(2, "curie")))
  expect not is_allowed("curie", db => db.projects.remove("radium"))
  expect not is_allowed("bohr", db => db.projects.put("new", project(2, "curie")))
  expect not is_allowed("bohr", db => db.projects.put("radium", project(2, "bohr")))
  expect not is_allowed("ann", db => db.projects.put("new", project(2, "ann")))
}

test "only a supervisor changes their load, and only while its round is open" {
  expect is_allowed("curie", db => db.loads.put((2, "curie"), 3))
  expect not is_allowed("curie", db => db.loads.put((1, "curie"), 3))
  expect not is_allowed(each("bohr", "cora"), db => db.loads.put((2, "curie"), 3))
}

// Returns whether the coordinator may make the edit while opening round 3.
fn may_open_with(earlier_rounds: List<Int>, make_edit: fn(edit State)) -> Bool {
  is_allowed("cora", db => {
    db.rounds.put(2, closed_round())
    db.rounds.put(3, Round { ..open_round(), earlier_rounds })
    make_edit(edit db)
  })
}

test "only a follow-up opens with projects and loads, and just as the last round left them" {
  radium = Project { ..project(3, "curie"), earlier_ids: ["radium"] }
  expect may_open_with([2], db => db.projects.put("new", radium))
  expect not may_open_with([], db => db.projects.put("new", radium))
  expect not may_open_with([2], db => db.projects.put("radium", radium))
  expect not may_open_with([2], db => db.loads.put((3, "curie"), 3))

  altered = each(
    Project { ..radium, supervisor_id: "bohr" },
    Project { ..radium, advert: advert("Radium", size: 2) },
    Project { ..radium, is_withdrawn: true },
    Project { ..radium, earlier_ids: [] },
    Project { ..radium, earlier_ids: ["past"] },
    Project { ..radium, earlier_ids: ["past", "radium"] },
  )
  expect not may_open_with([2], db => db.projects.put("new", altered))
}

test "a supervisor can't change which earlier places count against a project" {
  linked = Project { ..project(2, "curie"), earlier_ids: ["past"] }
  expect not is_allowed("curie", db => db.projects.put(each("radium", "new"), linked))
}

test "only a student changes their list, and only while its round is open" {
  expect is_allowed("ann", db => save_list(edit db.choices, (2, "ann"), ["xrays"]))
  expect not is_allowed("ann", db => save_list(edit db.choices, (1, "ann"), ["past"]))
  expect not is_allowed(each("bo", "cora"), db => save_list(edit db.choices, (2, "ann"), [
    "radium",
  ]))
  expect not is_allowed("ann", db => db.choices.put((2, "ann"), Private("bo", Preferences {
    ids: [],
  })))
}

test "only a supervisor changes their ranking, and only while its round is open" {
  expect is_allowed("curie", db => save_list(edit db.rankings, (2, "curie"), ["ann"]))
  expect not is_allowed("curie", db => save_list(edit db.rankings, (1, "curie"), ["ann"]))
  expect not is_allowed(
    each("ann", "bohr", "cora"),
    db => save_list(edit db.rankings, (2, "curie"), ["ann"]),
  )
}

test "only a student changes their profile" {
  expect is_allowed("ann", db => db.profiles.put("ann", Profile {}))
  expect not is_allowed(each("bo", "cora"), db => db.profiles.put("ann", Profile {}))
}

fn place(edit db: State, student_id: Str, project_id: Str) {
  db.placements.put(student_id, Placement { round: 2, project_id, supervisor_id: "curie" })
}

// Returns the rule that's broken by closing round 2 with these students on these projects.
fn closing_breaks(places: [(Str, Str)]) -> Text? {
  broken_rule("cora", db => {
    db.rounds.put(2, closed_round())
    for (student_id, project_id) in places { place(edit db, student_id, project_id) }
  })
}

test "results are made as their round closes, and never change" {
  expect closing_breaks([("ann", "radium")]) is none
  expect closing_breaks([("ed", "radium")])
    == "results are made as their round closes, and never change"
  expect not is_allowed("cora", db => place(edit db, "ann", "radium"))
  expect not is_allowed("cora", db => db.placements.remove("ed"))
  expect not is_allowed("cora", db => db.outcomes.put((each(1, 2), "ann"), Private("ann", Outcome {
    missed: [],
  })))
}

test "a roster is made as its round closes, and never changes" {
  expect is_allowed("cora", db => {
    db.rounds.put(2, closed_round())
    db.rosters.put(2, Roster { people: Map() })
  })

  expect not is_allowed("cora", db => db.rosters.remove(1))
  people = sample_state().participants.all().to_map()
  expect not is_allowed("cora", db => db.rosters.put(each(1, 2), Roster { people }))
}

test "a round that closed before rosters were kept goes by who takes part now" {
  var db = sample_state()
  expect db.projects_on_offer(1).is_empty() and db.students_in(1).is_empty()
  db.rosters.remove(1)
  expect db.projects_on_offer(1).size == 1 and db.students_in(1) == ["ann", "bo"]
}

test "nobody goes over a limit" {
  expect closing_breaks([("ann", "radium"), ("bo", "radium")])
    == "no project gets more students than its size"
  expect closing_breaks([("ann", "radium"), ("bo", "xrays")])
    == "no supervisor gets more students than their load"
}

// Round 2 follows up round 1, in which ed took Radium's only place and all of curie's load.
fn follow_up_state() -> State {
  var db = sample_state()
  db.rounds.put(2, Round { ..open_round(), earlier_rounds: [1] })
  db.projects.put("radium", Project { ..project(2, "curie"), earlier_ids: ["past"] })
  db
}

test "nobody goes over a limit that an earlier round has reached" {
  (project_id, rule) = each(
    ("radium", "no project gets more students than its size"),
    ("xrays", "no supervisor gets more students than their load"),
  )
  expect rule == broken_rule_from(follow_up_state(), "cora", db => {
    db.rounds.put(2, Round { ..closed_round(), earlier_rounds: [1] })
    place(edit db, "ann", project_id)
  })
}

test "no size or load is set below the students that it already has" {
  var before = follow_up_state()
  radium = Project {
    ..project(2, "curie"),
    advert: advert("Radium", size: 3),
    earlier_ids: ["past"],
  }

  before.projects.put("radium", radium)
  before.loads.put((2, "curie"), 3)
  before.placements.put("flo", Placement { round: 1, project_id: "past", supervisor_id: "curie" })

  limit = each(1, 2)
  resized = Project { ..radium, advert: advert("Radium", size: limit) }
  rule: Text? = if limit == 1 {
    "no size or load is set below the students that it already has"
  } else {
    none
  }

  expect broken_rule_from(before, "curie", db => db.projects.put("radium", resized)) == rule
  expect broken_rule_from(before, "curie", db => db.loads.put((2, "curie"), limit)) == rule
}

test "nobody is placed with someone they left off their list" {
  expect closing_breaks([(each("cy", "di"), "radium")])
    == "nobody is placed with someone they left off their list"
}

test "only a student changes their note, and only while its round is open" {
  expect is_allowed("ann", db => db.notes.put(("radium", "ann"), "Hello"))
  expect not is_allowed("ann", db => db.notes.put(("past", "ann"), "Hello"))
  expect not is_allowed(each("bo", "curie"), db => db.notes.put(("radium", "ann"), "Hello"))
}
