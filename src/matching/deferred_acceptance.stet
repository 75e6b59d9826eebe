// Deferred acceptance with two limits, one on each project and one on each supervisor. This is the
// student-oriented algorithm of Abraham, Irving and Manlove, in "Two algorithms for the
// Student-Project Allocation problem" (2007).
import ./counting { sum_gets_smaller }
import ./fairness {
  above_on_project, above_with_supervisor, choices_missed, is_best_for_students, is_closed_to,
  is_fair, is_full_above, is_mutual, is_stable, is_within_limits,
}
import ./market { count_on_project, Market, Places }
import ./optimality { is_no_worse_than, rejection_is_final }

// How many projects have turned each student away. Those are the first ones on their list.
type Rejections = Map<Text, Int>

// Students apply down their lists until each is held by a project or has no choices left.
pub fn assign(market: Market) -> Places {
  claim is_within_limits(market, result)
  claim is_mutual(market, result)
  claim is_stable(market, result)
  claim is_best_for_students(market, result)
  claim terminates

  var places = Places(), rejections = Rejections()
  while next_application(market, places, rejections) is some((student, project)) {
    invariant is_within_limits(market, places) and is_mutual(market, places)
    invariant every other, held in places { next_choice(market, rejections, other) == held }
    invariant every other: Text {
      0 <= (rejections.get(other) else 0) <= market.choices_of(other).size
    }

    // A project that has turned a student away stays closed to them.
    invariant every other: Text {
      every i in 0..(rejections.get(other) else 0) {
        is_closed_to(market, places, other, market.choices_of(other)[i])
      }
    }

    // No fair matching gives a student a project that has turned them away.
    invariant every fair: Places {
      if is_fair(market, fair) {
        every other: Text {
          (rejections.get(other) else 0) <= choices_missed(market, fair, other)
        }
      }
    }

    decreases market.choices.entry_list()
      .sum(entry => untried(market, places, rejections, entry.key))

    spec (held_before, rejected_before) = (places, rejections)
    if apply(market, edit places, student, project) is some(rejected) {
      spec lost = market.choices_of(rejected)[rejections.get(rejected) else 0]
      prove every fair: Places {
        if is_fair(market, fair) { fair.get(rejected) != lost }
      } by {
        if is_fair(market, fair) {
          prove is_no_worse_than(market, places, fair)
          rejection_is_final(market, places, fair, rejected, lost)
        }
      }

      rejections.get_or_insert(rejected, 0) += 1
    }

    proof sum_gets_smaller(
      market.choices.entry_list(),
      entry => untried(market, held_before, rejected_before, entry.key),
      entry => untried(market, places, rejections, entry.key),
    )
  }

  places
}

// How many of a student's choices they haven't applied to yet.
spec fn untried(market: Market, places: Places, rejections: Rejections, student: Str) -> Int {
  market.choices_of(student).size - (rejections.get(student) else 0) - Int(places.has(student))
}

fn next_choice(market: Market, rejections: Rejections, student: Str) -> read Text? {
  from market, student

  market.choices_of(student).get(rejections.get(student) else 0)
}

// Finds a student who has no place and still has a project to try. It makes no difference which.
fn next_application(market: Market, places: Places, rejections: Rejections) -> (Text, Text)? {
  claim match result {
    some((student, project)) =>
      not places.has(student) and next_choice(market, rejections, student) == project
    none => every student: Text {
      places.has(student) or next_choice(market, rejections, student) is none
    }
  }

  for student, _ in market.choices {
    if not places.has(student) and next_choice(market, rejections, student) is some(project) {
      return (student, project)
    }
  }

  none
}

// Holds the student on the project, and returns whoever is turned away as a result. That may be the
// student themselves.
fn apply(market: Market, edit places: Places, student: Str, project: Str) -> Text? {
  proved require is_within_limits(market, places)
    and is_mutual(market, places)
    and not places.has(student)
  claim is_within_limits(market, places)
  claim every other: Text {
    places.get(other)
      == if result == other {
        none
      } else if other == student {
        some(project)
      } else {
        (old places).get(other)
      }
  }

  claim result == student or market.ranking_of(market.supervisor_of(project)).has(student)
  claim if result is some(rejected) {
    (rejected == student or (old places).has(rejected))
      and is_closed_to(market, places, rejected, (old places).get(rejected) else project)
  }

  // Whoever leaves is replaced by someone better, so no door that was closed opens again.
  claim every other: Text {
    every rank: Int {
      if is_full_above(market, old places, other, rank) {
        is_full_above(market, places, other, rank)
      }
    }
  }

  supervisor = market.supervisor_of(project)
  if not market.ranking_of(supervisor).has(student) { return student }

  places[student] = project
  is_project_over = count_on_project(places, project) > market.size_of(project)
  is_supervisor_over = market.count_with_supervisor(places, supervisor) > market.load_of(supervisor)
  if not is_project_over and not is_supervisor_over { return none }

  rejected =
    least_preferred(market, places, supervisor, if is_project_over { project } else { none })
  spec lost = places[rejected]
  spec last_rank = market.rank(supervisor, rejected)
  places.swap_remove(rejected)

  // The newcomer is at least as good as the student who left, and so are all who compete with them.
  prove market.rank(supervisor, student) <= last_rank
  prove every other, held in places {
    if held == project or (not is_project_over and market.supervisor_of(held) == supervisor) {
      market.rank(supervisor, other) < last_rank
    }
  }

  prove if is_project_over {
    above_on_project(market, places, project, last_rank) == count_on_project(places, project)
  }

  prove every rank: Int {
    if not is_project_over and rank >= last_rank {
      above_with_supervisor(market, places, supervisor, rank)
        == market.count_with_supervisor(places, supervisor)
    }
  }

  prove every other: Text {
    every rank: Int {
      above_with_supervisor(market, places, other, rank)
        >= above_with_supervisor(market, old places, other, rank)
    }
  }

  prove every other: Text {
    every rank: Int {
      if is_project_over or other != lost or rank <= last_rank {
        above_on_project(market, places, other, rank)
          >= above_on_project(market, old places, other, rank)
      }
    }
  }

  rejected
}

// The lowest ranked of a supervisor's students, or of just those on one of their projects.
fn least_preferred(market: Market, places: Places, supervisor: Str, project: Str?) -> Text {
  claim places.get(result) is some(held) and competes(market, held, supervisor, project)
  claim every student, held in places {
    if competes(market, held, supervisor, project) {
      market.rank(supervisor, student) <= market.rank(supervisor, result)
    }
  }

  students = places.keys().filter(student => competes(market, places[student], supervisor, project))
  students.max_by(student => market.rank(supervisor, student)) else panic("the applicant is held")
}

fn competes(market: Market, held: Str, supervisor: Str, project: Str?) -> Bool {
  market.supervisor_of(held) == supervisor and (project is none or project == held)
}
