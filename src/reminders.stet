// A coordinator's reminders to those who still owe a list or a ranking in the open round.
import server/backend { Staff, Tx }
import server/private_rows
import ./access
import ./progress
import ./round_mail
import ./state { InRound, Lists, Side, State }

pub data Recipient { key id: Text, name: Text, email: Text?, side: Side }

// A student who has listed only withdrawn projects is reminded too, but naming or counting them
// would show what's on their list. `may_be_others` only says that there could be such a student.
pub data Reminders { round: Int, named: List<Recipient>, may_be_others: Bool }

// Who would be reminded now.
export query preview(staff: Staff, db: State, round: Int) -> Reminders {
  stage = access.round_to_change(db, round).stage
  shown = progress.of_round(staff, db, round)
  students = shown.students
    .filter(it => stage != :locked and not it.has_list)
    .map(it => Recipient { id: it.id, name: it.name, email: it.email, side: :student })
  supervisors = shown.supervisors
    .filter(it => stage != :listing and it.owes_ranking)
    .map(it => Recipient {
      id: it.id,
      name: it.name,
      email: db.email_in(round, it.id),
      side: :supervisor,
    })

  Reminders {
    round,
    named: students + supervisors,
    may_be_others: stage != :locked
      and shown.students.any(it => it.has_list)
      and db.projects_in(round).any(((_, project)) => not db.is_on_offer(project)),
  }
}

// Returns who was reminded, which is decided now, whatever the coordinator was shown.
export mutation send(staff: Staff, edit db: State, edit tx: Tx, round: Int) -> Reminders {
  reminders = preview(staff, db, round)
  for id in Set.of(reminders.named.map(it => it.id) + with_nothing_on_offer(db, round)) {
    round_mail.queue_reminder(edit tx, round, id, is_student: db.is_student_in(round, id))
  }

  reminders
}

// The students who could still list a project on offer, and haven't. This reads their lists, so it
// mustn't reach a reply.
fn with_nothing_on_offer(db: State, round: Int) -> List<Text> {
  if db.stage_of(round) == :locked { return [] }
  offered = Set.of(db.projects_on_offer(round).map(((id, _)) => id))
  db.students_in(round).filter(id => not lists_any(db.choices, (round, id), offered))
}

fn lists_any(choices: Lists, key: InRound, project_ids: Set<Text>) -> Bool {
  stored = choices.get(key) else return false
  list = stored.read(private_rows.read_as(key.1)) else panic("a list is saved under its owner's id")
  list.ids.any(id => project_ids.has(id))
}
