// Where someone stands in a round, for their first screen.
import calls
import server/backend { User }
import ./access { Student, Supervisor }
import ./applicants { Applicant }
import ./choices { Choices }
import ./profiles { Profile, profile_of }
import ./results { StudentResult, SupervisorResult }
import ./rounds { Round }
import ./state { RankingDue, Stage, State }

pub data StudentProgress { has_profile: Bool, choices: Choices, projects_on_offer: Int }

pub data ApplicantProgress { ranked: Int, total: Int }

pub data SupervisorProgress {
  stage: Stage,
  projects: Int,
  load: Int,
  load_left: Int?,  // only in a follow-up
  has_set_load: Bool,
  ranking_due: RankingDue,
  ranked: Int,
  students: Int,
  applicants: ApplicantProgress?,  // only once the round is locked
}

pub type Standing =
  | choosing(StudentProgress)
  | offering(SupervisorProgress)
  | student_result(StudentResult)
  | supervisor_result(SupervisorResult)
  | absent

pub data Overview { round: Round, standing: Standing, other_rounds: List<Round> }

// Returns none if there's no round that they may see.
export query overview(user: User, db: State, round: Int?) -> Overview? {
  if not access.is_in_school(db, user) or db.latest_round() == 0 { return none }
  number = round else usual_round(db, user)
  Overview {
    round: Round(number, db.rounds.get(number) else fail calls.not_found("There's no such round.")),
    standing: standing_in(db, user, number),
    other_rounds: rounds.newest_first(db).filter(other => other.number != number),
  }
}

// A student who has a place goes on seeing it when later rounds open.
fn usual_round(db: State, user: User) -> Int {
  student = access.as_student(db, user) else return db.latest_round()
  access.own_placement(db, student)?.round else db.latest_round()
}

fn standing_in(db: State, user: User, round: Int) -> Standing {
  match access.part_in(db, user, round) {
    :student(me) => student_standing(db, me, round)
    :supervisor(me) => supervisor_standing(db, me, round)
    :absent => :absent
  }
}

fn student_standing(db: State, me: Student, round: Int) -> Standing {
  if results.for_student(db, me, round) is some(result) { return :student_result(result) }
  if not db.is_open(round) or not db.is_student_in(round, me.id) { return :absent }
  :choosing(StudentProgress {
    has_profile: profile_of(db, me.id) != Profile {},
    choices: Choices(db, me, round),
    projects_on_offer: db.projects_on_offer(round).size,
  })
}

fn supervisor_standing(db: State, me: Supervisor, round: Int) -> Standing {
  if not db.is_open(round) {
    return :supervisor_result(results.for_supervisor(db, me, round))
  }

  (offered, ranking) = (db.offered_by(round, me.id), access.own_ranking(db, me, round))
  applied = progress_with(applicants.own(db, me, round), ranking)
  :offering(SupervisorProgress {
    stage: db.stage_of(round),
    projects: offered.size,
    load: db.load_of(round, me.id),
    load_left: db.shown_load_left(round, me.id),
    has_set_load: db.loads.has((round, me.id)),
    ranking_due: db.ranking_due(round, me.id, offered, applied?.total),
    ranked: ranking.count(id => db.is_student_in(round, id)),
    students: db.students_in(round).size,
    applicants: applied,
  })
}

fn progress_with(found: List<Applicant>?, ranking: [Text]) -> ApplicantProgress? {
  students = try found
  ApplicantProgress {
    ranked: students.count(student => ranking.has(student.id)),
    total: students.size,
  }
}
