// What it means to close a round properly, in terms of the saved rows. These definitions are only
// used in proofs. They read the tables for themselves, so don't have them call the code's helpers.
import server/private_rows
import ./matching/fairness { choices_missed, is_best_for_students }
import ./matching/market { count_on_project, Market, Places, Supervisor }
import ./matching/obstacles { obstacle }
import ./private_lists { saved_list }
import ./state { InRound, Miss, Outcomes, Placement, Placements, State }

// The round's results are the matching of its saved lists, and its roster has everyone who took
// part.
pub spec fn is_closed_fairly(before: State, after: State, round: Int) -> Bool {
  is_roster_saved(before, after, round) and any market: Market {
    any places: Places { is_assigned_by(before, after, round, market, places) }
  }
}

spec fn is_assigned_by(
  before: State,
  after: State,
  round: Int,
  market: Market,
  places: Places,
) -> Bool {
  is_market_of(before, round, market)
    and is_best_for_students(market, places)
    and are_places_saved(before.placements, after.placements, round, market, places)
    and are_places_counted(before.placements, after.placements, market, places)
    and after.rounds.row(round) is some(closed)
    and are_choices_counted(market, places, closed.placed_by_choice)
    and are_reasons_saved(before.outcomes, after.outcomes, round, market, places)
}

// ## What the matching is given

// It has every student's list, every project on offer, and its supervisor's load and ranking. Each
// size and load is what the intake's earlier rounds have left of it.
pub spec fn is_market_of(db: State, round: Int, market: Market) -> Bool {
  are_choices_of(db, round, market.choices)
    and (every id: Text {
      market.projects.has(id) == (offered_project(db, round, id) is not none)
    })
    and (every id, project in market.projects { is_project_of(db, round, id, project) })
    and (every _, project in market.projects { market.supervisors.has(project.supervisor) })
    and are_supervisors_of(db, round, market.supervisors)
}

pub spec fn are_choices_of(db: State, round: Int, choices: Map<Text, List<Text>>) -> Bool {
  (every id: Text { choices.has(id) == needs_place(db, round, id) })
    and every id, list in choices { list == saved_list(db.choices, (round, id)) }
}

pub spec fn is_project_of(db: State, round: Int, id: Str, project: market.Project) -> Bool {
  offered_project(db, round, id) is some(offered)
    and project.supervisor == offered.supervisor
    and project.size == offered.size - earlier_on_project(db, id)
}

pub spec fn are_supervisors_of(db: State, round: Int, supervisors: Map<Text, Supervisor>) -> Bool {
  every id, supervisor in supervisors {
    supervisor.load == (db.loads.row((round, id)) else 1) - earlier_with_supervisor(db, round, id)
      and supervisor.ranking == saved_list(db.rankings, (round, id))
  }
}

// They take part as a student, and weren't placed in an earlier round.
pub spec fn needs_place(db: State, round: Int, id: Str) -> Bool {
  db.participants.row(id)?.side == :student
    and not (db.placements.row(id) is some(placement) and placement.round < round)
}

pub spec fn offered_project(db: State, round: Int, id: Str) -> market.Project? {
  project = try db.projects.row(id)
  if project.round != round or project.is_withdrawn { return none }
  if db.participants.row(project.supervisor_id)?.side != :supervisor { return none }
  market.Project { supervisor: project.supervisor_id, size: project.advert.size }
}

// The places that the earlier rounds of its intake gave on a project, and with a supervisor.
pub spec fn earlier_on_project(db: State, id: Str) -> Int {
  project = db.projects.row(id) else return 0
  db.placements.entries().count(((_, it)) => project.earlier_ids.has(it.project_id))
}

pub spec fn earlier_with_supervisor(db: State, round: Int, id: Str) -> Int {
  earlier = db.rounds.row(round)?.earlier_rounds else []
  db.placements.entries().count(((_, it)) => it.supervisor_id == id and earlier.has(it.round))
}

// ## What's saved of its answer

spec fn is_roster_saved(before: State, after: State, round: Int) -> Bool {
  after.rosters.row(round) is some(roster)
    and every id: Text { roster.people.get(id) == before.participants.row(id) }
}

// Each student who was matched has just that place, and nobody else's row changes.
pub spec fn are_places_saved(
  before: Placements,
  after: Placements,
  round: Int,
  market: Market,
  places: Places,
) -> Bool {
  every id: Text {
    after.row(id) == match places.get(id) {
      some(project_id) =>
        some(Placement { round, project_id, supervisor_id: market.supervisor_of(project_id) })
      none => before.row(id)
    }
  }
}

// The saved rows add up as the matching's places do.
pub spec fn are_places_counted(
  before: Placements,
  after: Placements,
  market: Market,
  places: Places,
) -> Bool {
  every id: Text {
    added_to_project(before, after, id) == count_on_project(places, id)
      and added_to_supervisor(before, after, id) == market.count_with_supervisor(places, id)
  }
}

pub spec fn added_to_project(before: Placements, after: Placements, id: Str) -> Int {
  after.sum(it => Int(it.project_id == id)) - before.sum(it => Int(it.project_id == id))
}

pub spec fn added_to_supervisor(before: Placements, after: Placements, id: Str) -> Int {
  after.sum(it => Int(it.supervisor_id == id)) - before.sum(it => Int(it.supervisor_id == id))
}

// How many students got their first choice, their second and so on, with nobody left over.
pub spec fn are_choices_counted(market: Market, places: Places, counts: [Int]) -> Bool {
  (every student, _ in places { choices_missed(market, places, student) < counts.size })
    and every i in 0..counts.size {
      counts[i] == places.count((student, _) => choices_missed(market, places, student) == i)
    }
}

// Each student in the round has an outcome, and no other is added or changed.
pub spec fn are_reasons_saved(
  before: Outcomes,
  after: Outcomes,
  round: Int,
  market: Market,
  places: Places,
) -> Bool {
  every key: InRound {
    if key.0 == round and market.choices.has(key.1) {
      saved_misses(after, key) is some(missed) and are_misses_of(market, places, key.1, missed)
    } else {
      after.row(key) == before.row(key)
    }
  }
}

// These are all of the student's higher choices, in order, each with what blocked it.
pub spec fn are_misses_of(market: Market, places: Places, student: Str, missed: [Miss]) -> Bool {
  missed.size == choices_missed(market, places, student) and every i in 0..missed.size {
    missed[i].project_id == market.choices_of(student)[i]
      and missed[i].obstacle == obstacle(market, places, missed[i].project_id)
  }
}

// This is none unless the student has an outcome that they can open.
pub spec fn saved_misses(outcomes: Outcomes, key: InRound) -> List<Miss>? {
  stored = try outcomes.row(key)
  stored.read(private_rows.read_as(key.1))?.missed
}
