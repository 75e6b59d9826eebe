// Where someone stands in a round, for their first screen.
import calls
import server/backend { User }
import ./access
import ./results { StudentResult, SupervisorResult }
import ./rounds { Round }
import ./state { State }

pub type Standing = student_result(StudentResult) | supervisor_result(SupervisorResult) | absent

pub data Overview { round: Round, standing: Standing, other_rounds: List<Round> }

// Returns none if there's no round that they may see.
export query overview(user: User, db: State, round: Int?) -> Overview? {
  if not access.is_in_school(db, user) or db.latest_round() == 0 { return none }
  number = round else usual_round(db, user)
  Overview {
    round: Round(number, db.rounds.get(number) else fail calls.not_found("There's no such round.")),
    standing: standing_in(db, user, number),
    other_rounds: rounds.newest_first(db).filter(other => other.number != number),
  }
}

// A student who has a place goes on seeing it when later rounds open.
fn usual_round(db: State, user: User) -> Int {
  student = access.as_student(db, user) else return db.latest_round()
  access.own_placement(db, student)?.round else db.latest_round()
}

fn standing_in(db: State, user: User, round: Int) -> Standing {
  if db.is_open(round) { return :absent }
  if access.as_supervisor(db, user) is some(supervisor) {
    return :supervisor_result(results.for_supervisor(db, supervisor, round))
  }

  student = access.as_student(db, user) else return :absent
  :student_result(results.for_student(db, student, round) else return :absent)
}
