// The three schools that scenes start from, and the steps that they take in one. A step that needs
// no school is beside the tests of the module that it calls, as `close_round` is in closing.tests.
import calls { Edit }
import server/scenarios { Checkpoint, last_as_reply, TestClient }
import ./catalog
import ./choices { choose }
import ./closing { close_round }
import ./notes
import ./people { choose_side, invited }
import ./projects { choose_load, withdraw_project }
import ./rankings { rank }
import ./rounds { lock_lists, opened, schedule }
import ./state { Advert, ProjectSize, Side, Stage, Title }

pub data School {
  coordinator: TestClient,
  people: Map<Text, TestClient> = Map(),  // by name
  ids: Map<Text, Text> = Map(),           // by a person's name, or a project's title
  owners: Map<Text, Text> = Map(),        // the name of each project's supervisor, by its title
}

// Anyone else is a student.
fn is_supervisor(name: Str) -> Bool { name is "curie" | "bohr" | "dirac" }

// The round is open, and has no projects.
pub fn school_of(names: [Str], is_two_stage: Bool = false) -> School {
  var school = School { coordinator: opened(is_two_stage: is_two_stage) }
  for name in names {
    (client, id) = invited(name, if is_supervisor(name) { :supervisor } else { :student })
    school.people[name] = client
    school.ids[name] = id
  }

  school
}

// ## The contested school
// Its round has one stage, and is ready to be closed. The result has been worked out by hand, and
// has every kind of reason.
//
//   Supervisor  Load  Projects                       Ranking
//   curie       2     Radium (1 place), X-rays (2)   ann, bo, cy, di
//   bohr        3     Atoms (2), Ether (withdrawn)   cy, bo
//
//   Student  List                          Result
//   ann      Radium                        Radium
//   bo       Radium, X-rays, Atoms         X-rays, since Radium is full
//   cy       Ether, X-rays, Radium, Atoms  Atoms, since curie is full
//   di       Atoms, X-rays                 none, since bohr left them off
//   ed       none                          none

pub fn contested_school() -> School {
  school = contested_school_before_lists()
  for (author, list) in contested_lists { school.hand_in(author, list) }
  school.withdraw("Ether")
  school
}

// Ether is still on offer.
pub fn contested_school_before_lists() -> School {
  var school = school_of(["curie", "bohr", "ed", "di", "cy", "bo", "ann"])
  school.advertise("curie", "Radium")
  school.advertise("curie", "X-rays", size: 2)
  school.advertise("bohr", "Atoms", size: 2)
  school.advertise("bohr", "Ether")
  choose_load(school.people["curie"], 2)
  choose_load(school.people["bohr"], 3)
  school
}

pub const contested_lists: List<(Text, List<Text>)> = [
  ("curie", ["ann", "bo", "cy", "di"]),
  ("bohr", ["cy", "bo"]),
  ("ann", ["Radium"]),
  ("bo", ["Radium", "X-rays", "Atoms"]),
  ("cy", ["Ether", "X-rays", "Radium", "Atoms"]),
  ("di", ["Atoms", "X-rays"]),
]

// Opens a second round, in which di and ed both want Radon. Curie has room for one, and ranks di.
pub fn School.open_second_round(edit self) {
  close_round(@coordinator)
  @coordinator.send(Server.rounds.open(schedule(), :new_intake))
  @advertise("curie", "Radon", size: 2, round: 2)
  for student in ["di", "ed"] { @hand_in(student, ["Radon"], round: 2) }
  @hand_in("curie", ["di"], round: 2)
}

// ## The listed school
// Its round is open, at the stage that's asked for. Most of the lists are in, but not the rankings.
//
//   Supervisor  Load  Projects                        Ranking
//   curie       2     Radium (1 place), Polonium (2)  di
//   bohr        1     Atoms (2)
//   dirac       1     Sea (1)
//
// Ann lists Radium, Atoms. Bo lists Radium, Polonium. Cy lists Atoms. Di has no list.

pub fn listed_school(stage: Stage) -> School {
  names: [Str] = ["curie", "bohr", "dirac", "di", "cy", "bo", "ann"]
  var school = school_of(names, is_two_stage: stage != :single)
  school.advertise("curie", "Radium")
  school.advertise("curie", "Polonium", size: 2)
  school.advertise("bohr", "Atoms", size: 2)
  school.advertise("dirac", "Sea")
  choose_load(school.people["curie"], 2)
  school.hand_in("ann", ["Radium", "Atoms"])
  school.hand_in("bo", ["Radium", "Polonium"])
  school.hand_in("cy", ["Atoms"])
  school.hand_in("curie", ["di"])
  if stage == :locked { lock_lists(school.coordinator) }
  school
}

// Bo has Radium and cy has Atoms, which fills bohr's load. Ann and di weren't placed.
pub fn listed_school_after_closing(stage: Stage) -> School {
  school = listed_school(stage)
  school.hand_in("curie", ["bo", "ann"])
  school.hand_in("bohr", ["cy", "ann"])
  close_round(school.coordinator)
  school
}

// ## The half-placed school
// Its round has closed, and cy and di weren't placed.
//
//   Supervisor  Load  Projects                         Students
//   curie       2     Radium (1 place), Polonium (2)   ann, on Radium
//   bohr        1     Atoms (2)                        bo, on Atoms

pub fn half_placed_school() -> School {
  var school = school_of(["curie", "bohr", "ann", "bo", "cy", "di"])
  school.advertise("curie", "Radium")
  school.advertise("curie", "Polonium", size: 2)
  school.advertise("bohr", "Atoms", size: 2)
  choose_load(school.people["curie"], 2)
  for (student, title) in [("ann", "Radium"), ("bo", "Atoms"), ("cy", "Radium")] {
    school.hand_in(student, [title])
  }

  school.hand_in("curie", ["ann"])
  school.hand_in("bohr", ["bo"])
  _ = school.people["cy"].send(Server.notes.change(school.ids["Radium"], Edit.of("", "Hello")))
  close_round(school.coordinator)
  school
}

pub fn half_placed_school_in_follow_up() -> School {
  var school = half_placed_school()
  school.follow_up()
  school
}

// ## Steps

pub fn School.advertise(
  edit self,
  supervisor: Str,
  title: Title,
  size: ProjectSize = 1,
  round: Int = 1,
) {
  @ids[title] = projects.advertise(@people[supervisor], title, size: size, round: round)
  @owners[title] = supervisor
}

fn School.owner_of(self, title: Str) -> TestClient { @people[@owners[title]] }

// The project goes on being known by its old title.
pub fn School.reword(self, title: Str, new_advert: Advert) {
  (owner, id) = (@owner_of(title), @ids[title])
  saved = owner.send(Server.projects.one(id)).advert
  _ = owner.send(Server.projects.change(id, Edit.of(saved, new_advert)))
}

pub fn School.withdraw(self, title: Str) { withdraw_project(@owner_of(title), @ids[title]) }

pub fn School.restore(self, title: Str) {
  @owner_of(title).send(Server.projects.set_withdrawn(@ids[title], false))
}

pub fn School.set_side(self, name: Str, side: Side?) { choose_side(@coordinator, @ids[name], side) }

pub fn School.disable(self, name: Str) {
  @coordinator.send(Server.people.set_disabled(@ids[name], true))
}

pub fn School.enable(self, name: Str) {
  @coordinator.send(Server.people.set_disabled(@ids[name], false))
}

pub fn School.hand_in(self, author: Str, list: [Text], round: Int = 1) {
  ids = list.map(name => @ids[name])
  if is_supervisor(author) {
    rank(@people[author], ids, round: round)
  } else {
    choose(@people[author], ids, round: round)
  }
}

// Opens a follow-up. Each title on offer then stands for the project's id in that round.
pub fn School.follow_up(edit self, is_two_stage: Bool = false) {
  @coordinator.send(
    Server.rounds.open(schedule(title: "Second chance"), :follow_up, is_two_stage: is_two_stage)
  )
  for listing in @coordinator.send(Server.catalog.list()) {
    @ids[listing.advert.title] = listing.id
    @owners[listing.advert.title] = listing.supervisor
  }
}

// ## Mail

pub fn count_mail_to(name: Str, since: Checkpoint) -> Int {
  since.outgoing_calls("MAIL {name}@example.com").size
}

// Returns its text, on one line.
pub fn last_mail_to(name: Str, since: Checkpoint) -> Text {
  last_as_reply(since.outgoing_calls("MAIL {name}@example.com")).body.words().list().join(" ")
}
