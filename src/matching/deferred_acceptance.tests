import random
import ./market { Project, Supervisor }

// Curie has "radium" (2 places) and "xrays" (1), and takes 2 students. Bohr has "atoms" (1).
fn example(choices: List<(Text, List<Text>)>) -> Market {
  Market {
    choices: Map.of_pairs(choices),
    projects: Map.of_pairs([
      ("radium", Project { supervisor: "curie", size: 2 }),
      ("xrays", Project { supervisor: "curie", size: 1 }),
      ("atoms", Project { supervisor: "bohr", size: 1 }),
    ]),
    supervisors: Map.of_pairs([
      ("curie", Supervisor { load: 2, ranking: ["ann", "bo", "cy"] }),
      ("bohr", Supervisor { load: 3, ranking: ["cy", "bo"] }),
    ]),
  }
}

expect assign(Market {}).is_empty()

test "a preferred student displaces another from a full project" {
  places = assign(example([("bo", ["xrays", "radium"]), ("ann", ["xrays"])]))
  expect places == Map.of_pairs([("ann", "xrays"), ("bo", "radium")])
}

test "a full supervisor drops their last student from any project, who then displaces another" {
  places = assign(example([("cy", ["xrays", "atoms"]), ("bo", ["radium"]), ("ann", ["radium"])]))
  expect places == Map.of_pairs([("ann", "radium"), ("bo", "radium"), ("cy", "atoms")])
}

test "a project stays empty before it takes a student whom its supervisor left off" {
  expect assign(example([("ann", ["withdrawn", "atoms"]), ("bo", [])])).is_empty()
}

// ## Against a search of every possible matching

// Five students compete for four projects, with limits that are small enough to matter.
pub fn small_market(seed: u64) -> Market {
  var rng = random.new(seed), market = Market {}
  students: List<Text> = ["ann", "bo", "cy", "di", "ed"]
  (projects, supervisors): (List<Text>, List<Text>) = (["p", "q", "r", "s"], ["curie", "bohr"])
  for id in students { market.choices[id] = most_of(projects, edit rng) }
  for id in projects {
    market.projects[id] = Project { supervisor: supervisors[rng.below(2)], size: 1 + rng.below(2) }
  }

  for id in supervisors {
    market.supervisors[id] = Supervisor { load: rng.below(4), ranking: most_of(students, edit rng) }
  }

  market
}

fn most_of(take ids: List<Text>, edit rng: random.Rng) -> List<Text> {
  rng.shuffle(edit ids)
  ids.truncate(ids.size - rng.below(3))
  ids
}

// Every way to give students projects that both sides listed, within both limits.
fn every_matching(market: Market) -> List<Places> {
  var matchings: List<Places> = [Places()]
  for student, choices in market.choices {
    for matching in copy matchings {
      for project in choices {
        Project { supervisor, size } = market.projects[project]
        Supervisor { load, ranking } = market.supervisors[supervisor]
        (on_project, with_supervisor) = rivals(market, matching, project)
        if ranking.has(student) and on_project.size < size and with_supervisor.size < load {
          var extended = copy matching
          extended[student] = project
          matchings.push(extended)
        }
      }
    }
  }

  matchings
}

// The students on a project, and all of its supervisor's students.
fn rivals(market: Market, places: Places, project: Str) -> (List<Text>, List<Text>) {
  supervisor = market.projects[project].supervisor
  (
    places.keys().filter(student => places[student] == project),
    places.keys().filter(student => market.projects[places[student]].supervisor == supervisor),
  )
}

// The projects that a student would rather have.
fn higher_choices(choices: [Text], place: Text?) -> List<Text> {
  choices[..choices.find_where(project => place == project) else choices.size]
}

// This is the paper's definition of a blocking pair, which is worded differently from
// fairness.stet.
fn blocks(market: Market, places: Places, student: Str, project: Str) -> Bool {
  Project { supervisor, size } = market.projects[project]
  Supervisor { load, ranking } = market.supervisors[supervisor]
  below = ranking[(ranking.find(student) else return false) + 1..]
  (on_project, with_supervisor) = rivals(market, places, project)
  if on_project.size == size { return on_project.any(other => below.has(other)) }
  with_supervisor.size < load
    or with_supervisor.has(student)
    or with_supervisor.any(other => below.has(other))
}

fn has_blocking_pair(market: Market, places: Places) -> Bool {
  market.choices.any((student, choices) => {
    higher_choices(choices, places.get(student)).any(it => blocks(market, places, student, it))
  })
}

test "the result is the stable matching that every student likes best" (seed: u64) {
  market = small_market(seed)
  places = assign(market)
  stable = every_matching(market).filter(it => not has_blocking_pair(market, it))
  expect stable.has(places)
  for student, choices in market.choices {
    better = higher_choices(choices, places.get(student))
    expect not stable.any(other => other.get(student) is some(project) and better.has(project))
  }
}

test "the result is the same whatever order the lists arrived in" (seed: u64) {
  market = small_market(seed)
  var rng = random.new(seed), arrivals = market.choices.keys()
  rng.shuffle(edit arrivals)
  reordered = Market { ..market, choices: Map.of(arrivals, id => (id, market.choices[id])) }
  expect assign(reordered) == assign(market)
}

// The page tells students that aiming high can't cost them a lower choice.
test "no student gains by handing in a false list" (seed: u64) {
  var market = small_market(seed), rng = random.new(~seed)
  better = higher_choices(market.choices["ann"], assign(market).get("ann"))
  market.choices["ann"] = most_of(market.projects.keys(), edit rng)
  expect not (assign(market).get("ann") is some(project) and better.has(project))
}
