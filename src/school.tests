// A small school whose result has been worked out by hand, for the tests to share.
//
//   Supervisor  Load  Projects                       Ranking
//   curie       2     Radium (1 place), X-rays (2)   ann, bo, cy, di
//   bohr        3     Atoms (2), Ether (withdrawn)   cy, bo
//
//   Student  List                          Result
//   ann      Radium                        Radium
//   bo       Radium, X-rays, Atoms         X-rays, since Radium is full
//   cy       Ether, X-rays, Radium, Atoms  Atoms, since curie is full
//   di       Atoms, X-rays                 none, since bohr left them off
//   ed       none                          none
import server/scenarios { TestClient }
import ./catalog
import ./choices { choose }
import ./closing { close_round }
import ./people { invited }
import ./projects { advertise, choose_load }
import ./rankings { rank }
import ./rounds { opened, schedule }

pub data School { coordinator: TestClient, people: Map<Text, TestClient>, ids: Map<Text, Text> }

// Anyone else is a student.
fn is_supervisor(name: Str) -> Bool { name is "curie" | "bohr" | "dirac" }

// The round is open.
pub fn school_of(names: [Str], is_two_stage: Bool = false) -> School {
  var school = School { coordinator: opened(is_two_stage: is_two_stage), people: Map(), ids: Map() }
  for name in names {
    (client, id) = invited(name, if is_supervisor(name) { :supervisor } else { :student })
    school.people[name] = client
    school.ids[name] = id
  }

  school
}

// The round is open and has its projects, but there are no lists yet.
pub fn advertised_school() -> School {
  var school = school_of(["curie", "bohr", "ed", "di", "cy", "bo", "ann"])
  (curie, bohr) = (copy school.people["curie"], copy school.people["bohr"])
  school.ids["Radium"] = advertise(curie, "Radium")
  school.ids["X-rays"] = advertise(curie, "X-rays", size: 2)
  school.ids["Atoms"] = advertise(bohr, "Atoms", size: 2)
  school.ids["Ether"] = advertise(bohr, "Ether")
  choose_load(curie, 2)
  choose_load(bohr, 3)
  school
}

pub const lists: List<(Text, List<Text>)> = [
  ("curie", ["ann", "bo", "cy", "di"]),
  ("bohr", ["cy", "bo"]),
  ("ann", ["Radium"]),
  ("bo", ["Radium", "X-rays", "Atoms"]),
  ("cy", ["Ether", "X-rays", "Radium", "Atoms"]),
  ("di", ["Atoms", "X-rays"]),
]

pub fn School.hand_in(self, author: Str, list: [Text], round: Int = 1) {
  ids = list.map(name => @ids[name])
  if is_supervisor(author) {
    rank(@people[author], ids, round: round)
  } else {
    choose(@people[author], ids, round: round)
  }
}

pub fn School.withdraw_ether(self) {
  @people["bohr"].send(Server.projects.set_withdrawn(@ids["Ether"], true))
}

// The round is ready to be closed.
pub fn ranked_school() -> School {
  school = advertised_school()
  for (author, list) in lists { school.hand_in(author, list) }
  school.withdraw_ether()
  school
}

// Opens a second round, in which di and ed both want Radon. Curie has room for one, and ranks di.
pub fn School.open_second_round(edit self) {
  close_round(@coordinator)
  @coordinator.send(Server.rounds.open(schedule(), :new_intake))
  @ids["Radon"] = advertise(@people["curie"], "Radon", size: 2, round: 2)
  for student in ["di", "ed"] { @hand_in(student, ["Radon"], round: 2) }
  @hand_in("curie", ["di"], round: 2)
}

// Opens a follow-up. Each title on offer then stands for the project's id in that round.
pub fn School.follow_up(edit self, is_two_stage: Bool = false) {
  @coordinator.send(
    Server.rounds.open(schedule(title: "Second chance"), :follow_up, is_two_stage: is_two_stage)
  )
  for listing in @coordinator.send(Server.catalog.list()) {
    @ids[listing.advert.title] = listing.id
  }
}
