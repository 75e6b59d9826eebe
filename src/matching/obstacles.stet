// What a student is told about a choice that they missed. It's worked out from the places and the
// limits, and never from a ranking, so it says no more about one than the places themselves do.
import ./fairness { above_on_project, above_with_supervisor, choices_missed, is_fair }
import ./market { count_on_project, Market, Places }

pub type Obstacle = withdrawn | project_full | supervisor_full | not_offered

// If both limits were reached, this names the project's, which would have been enough by itself.
pub fn obstacle(market: Market, places: Places, project: Str) -> Obstacle {
  if not market.projects.has(project) { return :withdrawn }
  supervisor = market.supervisor_of(project)
  if count_on_project(places, project) >= market.size_of(project) { return :project_full }
  if market.count_with_supervisor(places, supervisor) >= market.load_of(supervisor) {
    return :supervisor_full
  }

  :not_offered
}

// The projects that a student listed above their own, or all that they listed if they have none.
pub fn missed_choices(market: Market, places: Places, student: Str) -> [Text] {
  from market, student
  claim result == market.choices_of(student)[..choices_missed(market, places, student)]

  choices = market.choices_of(student)
  choices[..choices.find_where(project => places.get(student) == project) else choices.size]
}

pub proof fn obstacles_are_true(market: Market, places: Places, student: Str, choice: Int) {
  require is_fair(market, places), 0 <= choice < choices_missed(market, places, student)

  spec project = market.choices_of(student)[choice]
  spec supervisor = market.supervisor_of(project)
  claim match obstacle(market, places, project) {
    :withdrawn => not market.projects.has(project)
    :project_full => count_on_project(places, project) == market.size_of(project)
    :supervisor_full => count_on_project(places, project) < market.size_of(project)
      and market.count_with_supervisor(places, supervisor) == market.load_of(supervisor)
    :not_offered => not market.ranking_of(supervisor).has(student)
  }

  rank = market.rank(supervisor, student)
  prove above_on_project(market, places, project, rank) <= count_on_project(places, project)
  prove above_with_supervisor(market, places, supervisor, rank)
    <= market.count_with_supervisor(places, supervisor)
}

pub proof fn obstacles_ignore_rankings(
  market: Market,
  reranked: Market,
  places: Places,
  project: Str,
) {
  require identical(market.projects, reranked.projects)
  require every supervisor: Text { market.load_of(supervisor) == reranked.load_of(supervisor) }
  claim obstacle(market, places, project) == obstacle(reranked, places, project)
}
