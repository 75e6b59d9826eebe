// What it means to have something to do in a round. These definitions are only used in proofs, so
// don't merge them with the code in reminders.stet or progress.stet.
import ./applications { applicant_count }
import ./fair_closing { saved_list }
import ./state { State }

pub spec fn owes_list(db: State, round: Int, id: Str) -> Bool {
  db.is_student_in(round, id)
    and db.rounds.row(round)?.stage != :locked
    and every listed in saved_list(db.choices, (round, id)) { not is_offered(db, round, listed) }
}

pub spec fn is_offered(db: State, round: Int, project_id: Text) -> Bool {
  db.projects.row(project_id) is some(project)
    and project.round == round
    and db.is_on_offer(project)
}

// Before a two-stage round is locked, a ranking isn't due yet.
pub spec fn owes_ranking_now(db: State, round: Int, id: Str) -> Bool {
  stage = db.rounds.row(round)?.stage
  db.side_in(round, id) == :supervisor
    and stage != :listing
    and db.rankings.row((round, id)) is none
    and not (stage == :locked and applicant_count(db, round, id) == 0)
    and db.needs_ranking(round, id, db.offered_by(round, id), none)
}

// A coordinator is told of everyone who owes something, but for a student who has a list.
pub spec fn is_named(db: State, round: Int, id: Str) -> Bool {
  owes_ranking_now(db, round, id)
    or (owes_list(db, round, id) and db.choices.row((round, id)) is none)
}

pub spec fn named_ids(db: State, round: Int) -> [Text] {
  opaque

  db.people_in(round).filter(id => is_named(db, round, id))
}
