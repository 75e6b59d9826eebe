// Random runs of rounds, against a model that keeps its own count of each project's students.
import calls { Edit }
import random
import server/scenarios
import ./choices { choose }
import ./closing { close_round }
import ./main { play }
import ./matching/obstacles { Obstacle }
import ./projects { advert, advertise }
import ./results { result_of }
import ./rounds { schedule }
import ./school { School, school_of }
import ./home
import ./report
import ./state { Advert, Load }

data ModelProject { advert: Advert, is_withdrawn: Bool = false, students: Int = 0 }

// What curie offers, and has been given, in one intake.
data Model { load: Load = 1, projects: List<ModelProject> = [] }

fn Model.students(self) -> Int { @projects.sum(project => project.students) }

fn Model.obstacle(self, project: ModelProject) -> Obstacle? {
  if project.is_withdrawn { return :withdrawn }
  if project.students == project.advert.size { return :project_full }
  if @students() == @load { :supervisor_full } else { none }
}

fn project_ids(school: School) -> List<Text> {
  school.people["curie"].send(Server.projects.mine()).projects.map(project => project.id)
}

// Curie adds a project, and tries to rename, resize or withdraw some, and to change her load.
fn Model.edit_offer(edit self, school: School, round: Int, edit rng: random.Rng) {
  curie = school.people["curie"]
  _ = advertise(curie, "New", round: round)
  @projects.push(ModelProject { advert: advert("New") })
  for at, id in project_ids(school) {
    if rng.below(2) == 0 { continue }
    edit project = @projects[at]
    reworded = advert("Title {rng.below(3)}", size: 1 + rng.below(3))
    reply = curie.post_call(Server.projects.change(id, Edit.of(project.advert, reworded)))
    expect reply.status() == if reworded.size < project.students { 400 } else { 200 }
    if reply.status() == 200 { project.advert = reworded }
    project.is_withdrawn = rng.below(4) == 0
    curie.send(Server.projects.set_withdrawn(id, project.is_withdrawn))
  }

  load: Load = rng.below(6)
  reply = curie.post_call(Server.projects.set_load(round, Edit.of(@load, load)))
  expect reply.status() == if load < @students() { 400 } else { 200 }
  if reply.status() == 200 { @load = load }
}

// With one supervisor, students simply pick in her order. Returns those who are left.
fn Model.run_round(
  edit self,
  school: School,
  round: Int,
  students: [Text],
  edit rng: random.Rng,
) -> List<Text> {
  ids = project_ids(school)
  var lists = List<List<Int>>(), unplaced = List<Text>()
  for name in students {
    var list = List.filled_by(ids.size, at => at).filter(at => not @projects[at].is_withdrawn)
    rng.shuffle(edit list)
    list.truncate(rng.below(3))
    choose(school.people[name], list.map(at => ids[at]), round: round)
    lists.push(list)
  }

  school.hand_in("curie", students, round: round)
  close_round(school.coordinator)
  for turn, name in students {
    list = lists[turn]
    missed = list.find_where(at => @obstacle(@projects[at]) is none) else list.size
    shown = result_of(school.people[name], round: round)
    expect shown.place?.id == list.get(missed).map(at => ids[at])
    expect shown.missed.map(it => it.obstacle)
      == list[..missed].filter_map(at => @obstacle(@projects[at]))
    if list.get(missed) is some(at) { @projects[at].students += 1 } else { unplaced.push(name) }
  }

  unplaced
}

// What curie and the coordinator are shown of a closed round.
fn shown_of(school: School, round: Int) -> (results.SupervisorResult, report.Report) {
  standing = school.people["curie"].send(Server.home.overview(round))?.standing
  some(:supervisor_result(hers)) = standing else panic("she has no result")
  theirs = school.coordinator.send(Server.report.of_round(round))
  (hers, report.Report { ..theirs, other_rounds: [] })
}

fn Model.expect_totals(self, school: School, round: Int) {
  (hers, theirs) = shown_of(school, round)
  expect hers.taken == @students() and theirs.supervisors.all(it => it.taken == @students())
  expect hers.projects.map(it => it.taken)
    == @projects.filter(it => not it.is_withdrawn).map(it => it.students)
}

test "each round gives out just the room that its intake has left" (seed: u64) with scenarios {
  set_time_limit(5m)
  play(() => {
    var students: List<Text> = ["ann", "bo", "cy", "di", "ed"]
    school = school_of(["curie", "ann", "bo", "cy", "di", "ed"])
    var rng = random.new(seed), model = Model {}
    var at_closing = List<(results.SupervisorResult, report.Report)>()
    for round in 1..=4 {
      model.edit_offer(school, round, edit rng)
      students = model.run_round(school, round, students, edit rng)
      model.expect_totals(school, round)
      at_closing.push(shown_of(school, round))

      kind: rounds.Kind = if rng.below(4) == 0 { :new_intake } else { :follow_up }
      school.coordinator.send(Server.rounds.open(schedule(), kind))
      if kind == :new_intake { model = Model {} }
    }

    for at, shown in at_closing { expect shown_of(school, at + 1) == shown }
  })
}
