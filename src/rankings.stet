// A supervisor's private ranking of students, which applies to all of their projects.
import calls
import server/backend { User }
import ../share/ordering { Change }
import ./access { Supervisor }
import ./account
import ./applicants { Applicant }
import ./private_lists { save_list, saved_list }
import ./profiles { Profile, profile_of }
import ./state { Stage, State }

pub data Note { key project_id: Text, project: Text, text: Text }
pub data Candidate { key id: Text, name: Text, email: Text, profile: Profile, notes: List<Note> }

// A ranked student may have stopped taking part, and is then no longer a candidate.
pub data Ranked { key id: Text, name: Text }

pub data Ranking {
  round: Int,
  stage: Stage,
  may_change: Bool,
  ranked: List<Ranked>,
  candidates: List<Candidate>,
  applicants: List<Applicant>?,
}

// The ranking for the latest round. Only `applicants` depends on any student's list.
export query mine(user: User, db: State) -> Ranking {
  (me, round) = (access.supervisor(db, user), db.latest_round())
  notes = notes_by_student(db, me, round)
  Ranking {
    round,
    stage: db.stage_of(round),
    may_change: db.is_open(round),
    ranked: access.own_ranking(db, me, round)
      .map(id => Ranked { id, name: account.name_of(db, id) }),
    candidates: db.students_in(round).map(id => Candidate {
      id,
      name: account.name_of(db, id),
      email: db.email_in(round, id) else panic("a student is a participant"),
      profile: profile_of(db, id),
      notes: notes.get(id) else [],
    }),
    applicants: applicants.own(db, me, round),
  }
}

fn notes_by_student(db: State, me: Supervisor, round: Int) -> Map<Text, List<Note>> {
  var notes = Map<Text, List<Note>>()
  for (project_id, project) in db.offered_by(round, me.id) {
    for (student_id, text) in access.notes_on_own_project(db, me, project_id) {
      notes.get_or_insert(student_id, [])
        .push(Note { project_id, project: project.advert.title, text })
    }
  }

  notes
}

export mutation change(user: User, edit db: State, round: Int, step: Change) {
  spec key = (round, user.id)
  claim if succeeds {
    ordering.changed(saved_list(old db.rankings, key), step) == saved_list(db.rankings, key)
  }

  me = access.supervisor(db, user)
  access.check_open(db, round)
  if step is :add(id) and not db.is_student_in(round, id) {
    fail calls.invalid("They aren't a student in this round.")
  }

  ids = ordering.changed(access.own_ranking(db, me, round), step)
    else fail calls.invalid("Your ranking has been changed somewhere else, so nothing was moved.")
  save_list(edit db.rankings, (round, me.id), ids)
}
