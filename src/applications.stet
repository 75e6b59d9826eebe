// What it means to have applied to a supervisor. These definitions are only used in proofs, so
// don't merge them with the code in applicants.stet.
import ./applicants { Applicant, ListedProject, on_offer_from }
import ./private_lists { saved_list }
import ./state { State }

// The round is locked, and its student has listed a project that the supervisor has on offer in it.
pub spec fn has_applied(db: State, round: Int, student: Str, supervisor: Str, id: Str) -> Bool {
  db.rounds.row(round)?.stage == :locked
    and db.is_student_in(round, student)
    and offers(db, round, supervisor, id)
    and saved_list(db.choices, (round, student)).has(id)
}

pub spec fn offers(db: State, round: Int, supervisor: Str, id: Str) -> Bool {
  db.projects.row(id) is some(project)
    and (project.round, project.supervisor_id) == (round, supervisor)
    and db.is_on_offer(project)
}

pub spec fn is_applicant(db: State, round: Int, student: Str, supervisor: Str) -> Bool {
  any id: Text { has_applied(db, round, student, supervisor, id) }
}

pub spec fn applicant_count(db: State, round: Int, supervisor: Str) -> Int {
  opaque

  db.students_in(round).count(student => is_applicant(db, round, student, supervisor))
}

// What a supervisor is sent. Only `has_applied` reads a list here.
pub spec fn applicants_of(db: State, round: Int, supervisor: Str) -> [Applicant] {
  opaque

  offered = on_offer_from(db, round, supervisor)
  db.students_in(round)
    .map(id => as_applicant(db, round, id, supervisor, offered))
    .filter(student => not student.projects.is_empty())
}

pub spec fn as_applicant(
  db: State,
  round: Int,
  id: Text,
  supervisor: Str,
  offered: [ListedProject],
) -> Applicant {
  Applicant { id, projects: offered.filter(it => has_applied(db, round, id, supervisor, it.id)) }
}
