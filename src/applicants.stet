// Who has applied to a supervisor. This is all that anyone is shown of someone else's list, and
// only once a two-stage round is locked. Nothing is saved, since a locked list never changes, and
// nor do a closed round's people or projects.
import server/backend { Staff }
import ./access { Supervisor }
import ./applications {
  applicant_count, applicants_of, as_applicant, has_applied, is_applicant, offers,
}
import ./private_lists { read_list, saved_list }
import ./state { InRound, Lists, State }

pub data ListedProject { key id: Text, title: Text }

// The projects are in the order that they were advertised, and never in the student's.
pub data Applicant { key id: Text, projects: List<ListedProject> }

// Returns none unless the round has been locked.
pub fn own(db: State, me: Supervisor, round: Int) -> List<Applicant>? {
  claim (result is none) == (db.rounds.row(round)?.stage != :locked)
  claim if result is some(found) {
    every id: Text {
      found.any(it => it.id == id) == is_applicant(db, round, id, me.id)
    }
  }

  claim if result is some(found) {
    every student in found {
      every id: Text {
        student.projects.any(it => it.id == id) == has_applied(db, round, student.id, me.id, id)
      }
    }
  }

  // It depends on nothing else of their lists.
  claim if result is some(found) { identical(found, applicants_of(db, round, me.id)) }

  if db.stage_of(round) != :locked { return none }
  (offered, students) = (on_offer_from(db, round, me.id), db.students_in(round))
  prove every id: Text { students.has(id) == db.is_student_in(round, id) }
  everyone =
    students.map(id => Applicant { id, projects: listed_among(offered, db.choices, (round, id)) })
  prove every student in everyone {
    every id: Text {
      student.projects.any(it => it.id == id) == has_applied(db, round, student.id, me.id, id)
    }
  }

  prove every student in everyone {
    student.projects.is_empty() != is_applicant(db, round, student.id, me.id)
  }

  prove every id: Text { everyone.any(it => it.id == id) == students.has(id) }
  prove every id in students {
    identical(
      offered.filter(it => saved_list(db.choices, (round, id)).has(it.id)),
      offered.filter(it => has_applied(db, round, id, me.id, it.id)),
    )
  } by {
    filter_same(
      offered,
      it => saved_list(db.choices, (round, id)).has(it.id),
      it => has_applied(db, round, id, me.id, it.id),
    )
  }

  prove identical(everyone, students.map(id => as_applicant(db, round, id, me.id, offered)))
  everyone.filter(student => not student.projects.is_empty())
}

pub fn on_offer_from(db: State, round: Int, supervisor_id: Str) -> List<ListedProject> {
  claim every id: Text {
    result.any(it => it.id == id) == offers(db, round, supervisor_id, id)
  }

  db.projects_on_offer(round)
    .filter(((_, project)) => project.supervisor_id == supervisor_id)
    .map(((id, project)) => ListedProject { id, title: project.advert.title })
}

fn listed_among(offered: [ListedProject], choices: Lists, key: InRound) -> List<ListedProject> {
  claim identical(result, offered.filter(project => saved_list(choices, key).has(project.id)))

  list = read_list(choices, key)
  offered.filter(project => list.has(project.id))
}

// Pairs each supervisor with their number of applicants, which is none unless the round has been
// locked.
pub fn counts(_staff: Staff, db: State, round: Int, supervisor_ids: [Text]) -> List<(Text, Int?)> {
  spec is_locked = db.rounds.row(round)?.stage == :locked
  claim result.size == supervisor_ids.size and every i, id in supervisor_ids {
    result[i].0 == id
      and if is_locked {
        result[i].1 == applicant_count(db, round, id)
      } else {
        result[i].1 is none
      }
  }

  if db.stage_of(round) != :locked { return supervisor_ids.map(id => (id, none)) }
  (owners, students) = (owners_in(db, round), db.students_in(round))
  applied_to = students.map(id => owners_of(read_list(db.choices, (round, id)), owners))
  prove every id: Text {
    every i in 0..students.size {
      applied_to[i].has(id) == is_applicant(db, round, students[i], id)
    }
  }

  prove every id: Text {
    applied_to.count(supervisors => supervisors.has(id)) == applicant_count(db, round, id)
  }

  supervisor_ids.map(id => (id, some(applied_to.count(supervisors => supervisors.has(id)))))
}

// The supervisor of each project on offer.
fn owners_in(db: State, round: Int) -> Map<Text, Text> {
  claim every id: Text {
    every supervisor: Text {
      (result.get(id) == supervisor) == offers(db, round, supervisor, id)
    }
  }

  Map.of(db.projects_on_offer(round), ((id, project)) => (id, project.supervisor_id))
}

fn owners_of(project_ids: [Text], owners: Map<Text, Text>) -> List<Text> {
  claim every supervisor: Text {
    result.has(supervisor) == project_ids.any(id => owners.get(id) == supervisor)
  }

  project_ids.filter_map(id => copy owners.get(id))
}
