// What it means to have something to do in a round. These definitions are only used in proofs, so
// don't merge them with the code in reminders.stet or progress.stet.
import ./applications { applicant_count, is_applicant }
import ./private_lists { saved_list }
import ./state { State }

// ## What a coordinator may know
// These go by whether a list or a ranking is saved, and never by what's on it. The exception is a
// locked round's numbers of applicants.

// Before a two-stage round is locked, a ranking isn't due yet.
pub spec fn is_ranking_due(db: State, round: Int, id: Str) -> Bool {
  stage = db.rounds.row(round)?.stage
  db.side_in(round, id) == :supervisor
    and stage != :listing
    and not (stage == :locked and applicant_count(db, round, id) == 0)
    and db.has_room(round, id, db.offered_by(round, id))
}

spec fn is_list_due(db: State, round: Int, id: Str) -> Bool {
  db.is_student_in(round, id) and db.rounds.row(round)?.stage != :locked
}

// A coordinator is told of everyone whose ranking or list is due, and missing.
pub spec fn is_named(db: State, round: Int, id: Str) -> Bool {
  (is_ranking_due(db, round, id) and db.rankings.row((round, id)) is none)
    or (is_list_due(db, round, id) and db.choices.row((round, id)) is none)
}

pub spec fn named_ids(db: State, round: Int) -> [Text] {
  opaque

  db.people_in(round).filter(id => is_named(db, round, id))
}

// Whether there could be a supervisor who is reminded, and isn't named.
pub spec fn is_any_due_ranking_made(db: State, round: Int) -> Bool {
  any id: Text {
    is_ranking_due(db, round, id) and db.rankings.row((round, id)) is not none
  }
}

// ## What's secret
// A list or a ranking that could place nobody is no better than none, so its author still owes one.
// That depends on what's on it. It decides who is emailed, and mustn't reach any reply.

pub spec fn secretly_owes_list(db: State, round: Int, id: Str) -> Bool {
  is_list_due(db, round, id)
    and every listed in saved_list(db.choices, (round, id)) { not is_offered(db, round, listed) }
}

pub spec fn is_offered(db: State, round: Int, project_id: Text) -> Bool {
  db.projects.row(project_id) is some(project)
    and project.round == round
    and db.is_on_offer(project)
}

pub spec fn secretly_owes_ranking(db: State, round: Int, id: Str) -> Bool {
  is_ranking_due(db, round, id) and every student in saved_list(db.rankings, (round, id)) {
    not could_be_placed_with(db, round, student, id)
  }
}

// Until the lock, any of the round's students could yet list one of their projects.
pub spec fn could_be_placed_with(db: State, round: Int, student: Str, supervisor: Str) -> Bool {
  if db.rounds.row(round)?.stage == :locked {
    is_applicant(db, round, student, supervisor)
  } else {
    db.is_student_in(round, student)
  }
}
