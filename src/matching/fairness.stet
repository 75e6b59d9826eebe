// What it means for places to be assigned properly. These definitions are only used in proofs, and
// say nothing about how the places were worked out.
import ./market { count_on_project, Market, Places }

// No project has more students than its size, and no supervisor has more than their load.
pub spec fn is_within_limits(market: Market, places: Places) -> Bool {
  (every project: Text { count_on_project(places, project) <= market.size_of(project) })
    and (every supervisor: Text {
      market.count_with_supervisor(places, supervisor) <= market.load_of(supervisor)
    })
}

// Each student listed their project, and its supervisor ranked them.
pub spec fn is_mutual(market: Market, places: Places) -> Bool {
  every student, project in places {
    market.choices_of(student).has(project)
      and market.ranking_of(market.supervisor_of(project)).has(student)
  }
}

// Every choice that a student would rather have than what they got is closed to them.
pub spec fn is_stable(market: Market, places: Places) -> Bool {
  every student: Text {
    every i in 0..choices_missed(market, places, student) {
      is_closed_to(market, places, student, market.choices_of(student)[i])
    }
  }
}

pub spec fn is_fair(market: Market, places: Places) -> Bool {
  is_within_limits(market, places) and is_mutual(market, places) and is_stable(market, places)
}

// No student would do better in any other fair matching.
pub spec fn is_best_for_students(market: Market, places: Places) -> Bool {
  is_fair(market, places) and every other: Places {
    if is_fair(market, other) {
      every student: Text {
        choices_missed(market, places, student) <= choices_missed(market, other, student)
      }
    }
  }
}

// This is 0 for a student who got their first choice, and counts their whole list if they got none.
pub spec fn choices_missed(market: Market, places: Places, student: Str) -> Int {
  claim 0 <= result <= market.choices_of(student).size

  choices = market.choices_of(student)
  project = places.get(student) else return choices.size
  choices.find(project) else choices.size
}

// The supervisor left the student off, or has no room left after the students whom they prefer.
pub spec fn is_closed_to(market: Market, places: Places, student: Str, project: Str) -> Bool {
  supervisor = market.supervisor_of(project)
  not market.ranking_of(supervisor).has(student)
    or is_full_above(market, places, project, market.rank(supervisor, student))
}

// Students who are ranked above `rank` fill either the project or its supervisor's load.
pub spec fn is_full_above(market: Market, places: Places, project: Str, rank: Int) -> Bool {
  supervisor = market.supervisor_of(project)
  above_on_project(market, places, project, rank) >= market.size_of(project)
    or above_with_supervisor(market, places, supervisor, rank) >= market.load_of(supervisor)
}

pub spec fn above_on_project(market: Market, places: Places, project: Str, rank: Int) -> Int {
  places.count((student, held) => {
    held == project and market.rank(market.supervisor_of(project), student) < rank
  })
}

pub spec fn above_with_supervisor(
  market: Market,
  places: Places,
  supervisor: Str,
  rank: Int,
) -> Int {
  places.count((student, held) => {
    market.supervisor_of(held) == supervisor and market.rank(supervisor, student) < rank
  })
}
