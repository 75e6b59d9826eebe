// Everything that a matching depends on. Students, projects and supervisors go by their ids.

pub data Project { supervisor: Text, size: Size }

// The best student is first in `ranking`, and anyone who isn't in it is unacceptable.
pub data Supervisor { load: Size, ranking: List<Text> }

pub data Market {
  choices: Map<Text, List<Text>> = Map(),  // each student's projects, with the best first
  projects: Map<Text, Project> = Map(),    // only those that are on offer
  supervisors: Map<Text, Supervisor> = Map(),
}

// The project of each student who has one.
pub type Places = Map<Text, Text>

pub fn Market.choices_of(self, student: Str) -> [Text] {
  if @choices.get(student) is some(list) { list } else { [] }
}

// A project that isn't on offer has no supervisor and no room.
pub fn Market.supervisor_of(self, project: Str) -> Str {
  if @projects.get(project) is some(found) { found.supervisor } else { "" }
}

pub fn Market.size_of(self, project: Str) -> Size { @projects.get(project)?.size else 0 }

pub fn Market.load_of(self, supervisor: Str) -> Size { @supervisors.get(supervisor)?.load else 0 }

pub fn Market.ranking_of(self, supervisor: Str) -> [Text] {
  if @supervisors.get(supervisor) is some(found) { found.ranking } else { [] }
}

// The best student's rank is 0. Those who were left off come after all the others.
pub fn Market.rank(self, supervisor: Str, student: Str) -> Int {
  // The matching and its proofs both call this, so only these claims would notice a mistake in it.
  spec listed = @ranking_of(supervisor)
  claim if listed.has(student) { listed.get(result) == student } else { result == listed.size }
  claim every above in 0..result { listed[above] != student }

  ranking = @ranking_of(supervisor)
  ranking.find(student) else ranking.size
}

pub fn count_on_project(places: Places, project: Str) -> Int {
  places.count((_, held) => held == project)
}

pub fn Market.count_with_supervisor(self, places: Places, supervisor: Str) -> Int {
  places.count((_, held) => @supervisor_of(held) == supervisor)
}
