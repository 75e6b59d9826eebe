// Why deferred acceptance has only one possible result. It never turns a student away from a
// project that some fair matching gives them, so it finds the fair matching that every student
// likes best, and there can't be two of those.
import ./counting { count_by_value, count_of_part }
import ./fairness {
  above_on_project, above_with_supervisor, choices_missed, is_best_for_students, is_closed_to,
  is_fair, is_within_limits,
}
import ./market { count_on_project, Market, Places }

// Each held student has the same project in `other`, or else finds it closed to them there.
pub spec fn is_no_worse_than(market: Market, places: Places, other: Places) -> Bool {
  every student, project in places {
    other.get(student) == project or is_closed_to(market, other, student, project)
  }
}

pub proof fn rejection_is_final(
  market: Market,
  places: Places,
  other: Places,
  student: Str,
  project: Str,
) {
  require is_within_limits(market, places), is_fair(market, other)
  require is_no_worse_than(market, places, other), is_closed_to(market, places, student, project)
  claim other.get(student) != project

  if other.get(student) != project { return }
  supervisor = market.supervisor_of(project)
  rank = market.rank(supervisor, student)

  // The student has a place in `other`, so those above them don't fill either limit there.
  prove above_on_project(market, other, project, rank) < count_on_project(other, project)
  prove above_with_supervisor(market, other, supervisor, rank)
    < market.count_with_supervisor(other, supervisor)

  // Yet `other` has as many above them as `places` does, where they fill one.
  prove every sibling: Text {
    if market.supervisor_of(sibling) == supervisor {
      above_on_project(market, places, sibling, rank)
        <= above_on_project(market, other, sibling, rank)
    }
  } by {
    project_keeps_up(market, places, other, sibling, rank)
  }

  supervisor_keeps_up(market, places, other, supervisor, rank)
}

proof fn project_keeps_up(market: Market, places: Places, other: Places, project: Str, rank: Int) {
  spec supervisor = market.supervisor_of(project)

  require is_within_limits(market, places), is_no_worse_than(market, places, other)

  claim if rank <= market.ranking_of(supervisor).size
      and above_with_supervisor(market, other, supervisor, rank) < market.load_of(supervisor) {
    above_on_project(market, places, project, rank)
      <= above_on_project(market, other, project, rank)
  }

  if rank > market.ranking_of(supervisor).size
      or above_with_supervisor(market, other, supervisor, rank) >= market.load_of(supervisor) {
    return
  }

  if above_on_project(market, other, project, rank) >= market.size_of(project) {
    // The project is full in `other`, and can't be more than full in `places`.
    prove above_on_project(market, places, project, rank) <= count_on_project(places, project)
    return
  }

  // Neither limit is filled above `rank`, so the project isn't closed to anyone up there.
  prove every higher: Int {
    if higher <= rank {
      above_on_project(market, other, project, higher)
          <= above_on_project(market, other, project, rank)
        and above_with_supervisor(market, other, supervisor, higher)
          <= above_with_supervisor(market, other, supervisor, rank)
    }
  }

  count_of_part(
    places,
    other,
    (student, held) => held == project and market.rank(supervisor, student) < rank,
  )
}

proof fn supervisor_keeps_up(
  market: Market,
  places: Places,
  other: Places,
  supervisor: Str,
  rank: Int,
) {
  require every project: Text {
    if market.supervisor_of(project) == supervisor {
      above_on_project(market, places, project, rank)
        <= above_on_project(market, other, project, rank)
    }
  }

  claim above_with_supervisor(market, places, supervisor, rank)
    <= above_with_supervisor(market, other, supervisor, rank)

  count_by_value(places, other, (student, held) => {
    market.supervisor_of(held) == supervisor and market.rank(supervisor, student) < rank
  })
}

// Two markets are `==` if they have the same lists and limits, in whatever order those were added.
pub proof fn order_makes_no_difference(
  market: Market,
  reordered: Market,
  first: Places,
  second: Places,
) {
  require market == reordered
  require is_best_for_students(market, first), is_best_for_students(reordered, second)
  claim first == second

  is_fair_in_any_order(market, reordered, first)
  is_fair_in_any_order(reordered, market, second)
  prove every student: Text {
    choices_missed(market, first, student) == choices_missed(market, second, student)
  }

  prove every student: Text { first.get(student) == second.get(student) }
}

proof fn is_fair_in_any_order(market: Market, reordered: Market, places: Places) {
  require market == reordered, is_fair(market, places)
  claim is_fair(reordered, places)

  prove every project: Text {
    market.supervisor_of(project) == reordered.supervisor_of(project)
  }

  prove every supervisor: Text {
    market.ranking_of(supervisor) == reordered.ranking_of(supervisor)
  }

  prove every supervisor: Text {
    every student: Text {
      market.rank(supervisor, student) == reordered.rank(supervisor, student)
    }
  }

  prove every supervisor: Text {
    market.count_with_supervisor(places, supervisor)
      == reordered.count_with_supervisor(places, supervisor)
  }

  prove every id: Text {
    every rank: Int {
      above_on_project(market, places, id, rank) == above_on_project(reordered, places, id, rank)
        and above_with_supervisor(market, places, id, rank)
          == above_with_supervisor(reordered, places, id, rank)
    }
  }
}
