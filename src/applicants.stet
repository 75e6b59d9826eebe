// Who has applied to a supervisor. This is all that anyone is shown of someone else's list, and
// only once a two-stage round is locked. Nothing is saved, since a locked list never changes, and
// nor do a closed round's people or projects.
import server/backend { Staff }
import server/private_rows
import ./access { Supervisor }
import ./fair_closing { saved_list }
import ./state { InRound, Lists, State }

pub data ListedProject { key id: Text, title: Text }

// The projects are in the order that they were advertised, and never in the student's.
pub data Applicant { key id: Text, projects: List<ListedProject> }

// Returns none unless the round has been locked.
pub fn own(db: State, me: Supervisor, round: Int) -> List<Applicant>? {
  if db.stage_of(round) != :locked { return none }
  offered = db.projects_on_offer(round)
    .filter(((_, project)) => project.supervisor_id == me.id)
    .map(((id, project)) => ListedProject { id, title: project.advert.title })

  db.students_in(round)
    .map(id => Applicant { id, projects: listed_among(offered, db.choices, (round, id)) })
    .filter(student => not student.projects.is_empty())
}

fn listed_among(offered: [ListedProject], choices: Lists, key: InRound) -> List<ListedProject> {
  list = read_list(choices, key)
  offered.filter(project => list.has(project.id))
}

// How many applicants each of these supervisors has. Returns none unless the round has been locked.
pub fn counts(_staff: Staff, db: State, round: Int, supervisor_ids: [Text]) -> Map<Text, Int>? {
  if db.stage_of(round) != :locked { return none }
  owners = Map.of(db.projects_on_offer(round), ((id, project)) => (id, project.supervisor_id))
  applied_to = db.students_in(round).map(
    id => Set.of(
      read_list(db.choices, (round, id)).filter_map(project_id => copy owners.get(project_id))
    )
  )
  Map.of(supervisor_ids, id => (id, applied_to.count(supervisors => supervisors.has(id))))
}

fn read_list(choices: Lists, key: InRound) -> List<Text> {
  claim result == saved_list(choices, key)

  stored = choices.get(key) else return []
  stored.read(private_rows.read_as(key.1))?.ids else panic("a list is saved under its owner's id")
}
