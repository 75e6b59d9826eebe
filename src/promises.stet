// What must never happen to a student or a supervisor when a round closes. These are worded from
// their side, in terms of the saved rows and not of the matching. They hold of every closing, since
// State.rules shows that each is `is_closed_fairly`. Nothing calls them, and `stet prove` proves
// them.
import ./fair_closing {
  added_to_project, added_to_supervisor, earlier_on_project, earlier_with_supervisor,
  is_closed_fairly, needs_place, offered_project, saved_misses,
}
import ./matching/fairness { choices_missed, is_fair, is_full_above }
import ./matching/market { Market, Places }
import ./matching/obstacles { obstacle, Obstacle, obstacles_are_true }
import ./owing { secretly_owes_ranking }
import ./private_lists { saved_list }
import ./state { State }

// Whoever gets a student is within their limit, counting those from earlier in the intake.
pub proof fn no_intake_is_overfilled(before: State, after: State, round: Int, id: Str) {
  require is_closed_fairly(before, after, round)

  spec on_project = added_to_project(before.placements, after.placements, id)
  claim if on_project > 0 {
    earlier_on_project(before, id) + on_project <= (before.projects.row(id)?.advert.size else 0)
  }

  spec with_supervisor = added_to_supervisor(before.placements, after.placements, id)
  claim if with_supervisor > 0 {
    earlier_with_supervisor(before, round, id) + with_supervisor
      <= (before.loads.row((round, id)) else 1)
  }
}

pub proof fn nobody_is_placed_against_their_will(
  before: State,
  after: State,
  round: Int,
  student: Str,
) {
  require is_closed_fairly(before, after, round)
  claim if after.placements.row(student) != before.placements.row(student) {
    after.placements.row(student) is some(place)
      and before.projects.row(place.project_id) is some(project)
      and (project.round, project.supervisor_id) == (round, place.supervisor_id)
      and not project.is_withdrawn
      and saved_list(before.choices, (round, student)).has(place.project_id)
      and saved_list(before.rankings, (round, place.supervisor_id)).has(student)
  }
}

// A supervisor is never reminded needlessly: closing the round instead would have given them
// nobody.
pub proof fn reminded_supervisor_would_get_nobody(
  before: State,
  after: State,
  round: Int,
  supervisor: Str,
  student: Str,
) {
  require is_closed_fairly(before, after, round), before.rosters.row(round) is none
  require secretly_owes_ranking(before, round, supervisor), before.placements.row(student) is none
  claim after.placements.row(student)?.supervisor_id != supervisor

  nobody_is_placed_against_their_will(before, after, round, student)
}

// What a student is told they missed is the top of their own list, down to their place or its end.
pub proof fn nobody_is_forgotten(before: State, after: State, round: Int, student: Str) {
  require is_closed_fairly(before, after, round)
  require before.participants.row(student)?.side == :student, before.placements.row(student) is none

  spec list = saved_list(before.choices, (round, student))
  claim saved_misses(after.outcomes, (round, student)) is some(missed)
    and (every i in 0..missed.size { list.get(i) == missed[i].project_id })
    and list.get(missed.size) == after.placements.row(student)?.project_id
}

// If a student whom the supervisor ranked missed a project, whoever got it was ranked above them.
pub proof fn nobody_is_passed_over(
  before: State,
  after: State,
  round: Int,
  student: Str,
  rival: Str,
) {
  require is_closed_fairly(before, after, round), needs_place(before, round, student)
  require before.placements.row(rival) is none

  claim if after.placements.row(rival) is some(place)
      and saved_misses(after.outcomes, (round, student)) is some(missed)
      and missed.any(miss => miss.project_id == place.project_id)
      and saved_list(before.rankings, (round, place.supervisor_id)).find(student) is some(rank) {
    saved_list(before.rankings, (round, place.supervisor_id))[..rank].has(rival)
  }

  // Whoever holds a project is one of those who fill it, or fill its supervisor's load.
  prove every market: Market {
    every places: Places {
      every rank: Int {
        if is_fair(market, places)
            and places.get(rival) is some(project)
            and is_full_above(market, places, project, rank) {
          market.rank(market.supervisor_of(project), rival) < rank
        }
      }
    }
  }
}

// Each reason is true of the places that were saved, in this round and earlier in its intake.
pub proof fn nobody_is_misled(before: State, after: State, round: Int, student: Str, choice: Int) {
  require is_closed_fairly(before, after, round), needs_place(before, round, student)

  claim if saved_misses(after.outcomes, (round, student)) is some(missed)
      and missed.get(choice) is some(miss) {
    miss.obstacle == plain_reason(before, after, round, miss.project_id)
      and if miss.obstacle == :not_offered {
        before.projects.row(miss.project_id) is some(project)
          and not saved_list(before.rankings, (round, project.supervisor_id)).has(student)
      }
  }

  // The matching only says "not offered" to a student who was left off.
  prove every market: Market {
    every places: Places {
      if is_fair(market, places)
          and 0 <= choice < choices_missed(market, places, student)
          and market.choices_of(student).get(choice) is some(project)
          and obstacle(market, places, project) == :not_offered {
        not market.ranking_of(market.supervisor_of(project)).has(student)
      }
    }
  } by {
    if is_fair(market, places) and 0 <= choice < choices_missed(market, places, student) {
      obstacles_are_true(market, places, student, choice)
    }
  }
}

// This reads the places, the limits and who takes part, and no list.
pub spec fn plain_reason(before: State, after: State, round: Int, id: Str) -> Obstacle {
  project = offered_project(before, round, id) else return :withdrawn
  on_project = added_to_project(before.placements, after.placements, id)
  if earlier_on_project(before, id) + on_project == project.size { return :project_full }

  load = before.loads.row((round, project.supervisor)) else 1
  with_supervisor = added_to_supervisor(before.placements, after.placements, project.supervisor)
  if earlier_with_supervisor(before, round, project.supervisor) + with_supervisor == load {
    return :supervisor_full
  }

  :not_offered
}
