// How far everyone has got in the open round, for the coordinator. It shows who has made a list,
// and once they're locked, how many applicants each supervisor has.
import fields
import server/backend { Staff }
import ./account
import ./applicants
import ./state { RankingDue, State }

pub data StudentRow { key id: Text, name: Text, email: Text?, has_list: Bool }

// `places` is the most students that they can get, given both their load and their projects' sizes.
pub data SupervisorRow {
  key id: Text,
  name: Text,
  projects: Int,
  load: Int,
  places: Int,
  applicants: Int?,  // only once the round is locked
  ranking_due: RankingDue,
  has_ranking: Bool,
  is_ranking_missing: Bool,  // It's due, now or after the lock, and none is saved.
}

pub StudentRow is fields.Fields
pub SupervisorRow is fields.Fields

pub data Progress { students: List<StudentRow>, supervisors: List<SupervisorRow> }

export query latest(staff: Staff, db: State) -> Progress {
  round = db.latest_round()
  Progress {
    students: db.students_in(round).map(id => StudentRow {
      id,
      name: account.name_of(db, id),
      email: db.email_in(round, id),
      has_list: db.choices.has((round, id)),
    }),
    supervisors: supervisors_in(staff, db, round),
  }
}

pub fn supervisors_in(staff: Staff, db: State, round: Int) -> List<SupervisorRow> {
  supervisor_ids = db.people_in(round).filter(id => db.side_in(round, id) == :supervisor)
  counts = applicants.counts(staff, db, round, supervisor_ids)
  counts.map(((id, count)) => supervisor_row(db, round, id, count))
}

fn supervisor_row(db: State, round: Int, id: Str, applicant_count: Int?) -> SupervisorRow {
  (offered, has_ranking) = (db.offered_by(round, id), db.rankings.has((round, id)))
  ranking_due = db.ranking_due(round, id, offered, applicant_count)
  SupervisorRow {
    id,
    name: account.name_of(db, id),
    projects: offered.size,
    load: db.load_of(round, id),
    places: db.room_of(round, id, offered),
    applicants: applicant_count,
    ranking_due,
    has_ranking,
    is_ranking_missing: ranking_due is :now | :after_lock and not has_ranking,
  }
}
