// A coordinator's reminders to those who still owe a list or a ranking in the open round.
import server/backend { Staff, Tx }
import server/private_rows
import ./access
import ./account
import ./fair_closing { saved_list }
import ./owing { is_named, is_offered, is_ranking_due, named_ids, owes_list, owes_ranking_now }
import ./progress
import ./round_mail
import ./state { InRound, Lists, State }

pub data Recipient { key id: Text, name: Text, email: Text?, is_student: Bool }

// A student who has listed only withdrawn projects is reminded too, but naming or counting them
// would show what's on their list. `may_be_others` only says that there could be such a student.
pub data Reminders { round: Int, named: List<Recipient>, may_be_others: Bool }

// Who would be reminded now.
export query preview(staff: Staff, db: State, round: Int) -> Reminders {
  stage = access.round_to_change(db, round).stage
  Reminders {
    round,
    named: named_in(staff, db, round).map(id => Recipient {
      id,
      name: account.name_of(db, id),
      email: db.email_in(round, id),
      is_student: db.is_student_in(round, id),
    }),
    may_be_others: stage != :locked
      and db.students_in(round).any(id => db.choices.has((round, id)))
      and db.projects_in(round).any(((_, project)) => not db.is_on_offer(project)),
  }
}

fn named_in(staff: Staff, db: State, round: Int) -> List<Text> {
  claim identical(result, named_ids(db, round))
  claim every id: Text { result.has(id) == is_named(db, round, id) }

  (is_locked, supervisors) = (db.stage_of(round) == :locked, without_ranking(staff, db, round))
  everyone = db.people_in(round)
  prove every id: Text {
    if is_named(db, round, id) { everyone.has(id) }
  }

  proof filter_same(
    everyone,
    id => supervisors.has(id) or (not is_locked and has_no_list(db, round, id)),
    id => is_named(db, round, id),
  )
  everyone.filter(id => supervisors.has(id) or (not is_locked and has_no_list(db, round, id)))
}

fn has_no_list(db: State, round: Int, id: Str) -> Bool {
  db.is_student_in(round, id) and not db.choices.has((round, id))
}

fn without_ranking(staff: Staff, db: State, round: Int) -> Set<Text> {
  claim every id: Text {
    result.has(id) == (is_ranking_due(db, round, id) and not db.rankings.has((round, id)))
  }

  if db.stage_of(round) == :listing { return Set() }
  rows = progress.supervisors_in(staff, db, round)
  prove every id: Text {
    rows.any(it => it.id == id) == (db.side_in(round, id) == :supervisor)
  }

  prove every row in rows {
    row.owes_ranking == (is_ranking_due(db, round, row.id) and not row.has_ranking)
  }

  Set.of(rows.filter(row => row.owes_ranking).map(row => row.id))
}

// Returns who was reminded, which is decided now, whatever the coordinator was shown.
export mutation send(staff: Staff, edit db: State, edit tx: Tx, round: Int) -> Reminders {
  claim succeeds == (old db).is_open(round)
  claim identical(db, old db)

  // It tells the coordinator no more than a preview would.
  claim if succeeds { identical(result, preview(staff, db, round)) }

  // Each email is for this round, to someone who has that to do in it and hasn't been sent one yet.
  claim before round_mail.queue_reminder(_, about, id, is_student) {
    about == round
      and (old db).is_open(round)
      and (if is_student {
        owes_list(old db, round, id)
      } else {
        owes_ranking_now(old db, round, id)
      })
      and not round_mail.queue_reminder(user_id: id) called
  }

  claim if succeeds {
    every id: Text {
      if owes_list(db, round, id) or owes_ranking_now(db, round, id) {
        round_mail.queue_reminder(user_id: id) called
      }
    }
  }

  reminders = preview(staff, db, round)
  for id in recipients(staff, db, round) {
    round_mail.queue_reminder(edit tx, round, id, is_student: db.is_student_in(round, id))
  }

  reminders
}

// Unlike `named_in`, this has the students who have listed only withdrawn projects.
fn recipients(staff: Staff, db: State, round: Int) -> Set<Text> {
  claim every id: Text {
    result.has(id) == (owes_list(db, round, id) or owes_ranking_now(db, round, id))
  }

  Set.of(named_in(staff, db, round) + with_nothing_on_offer(db, round))
}

// The students who could still list a project on offer, and haven't. This reads their lists, so it
// mustn't reach a reply.
fn with_nothing_on_offer(db: State, round: Int) -> List<Text> {
  claim every id: Text { result.has(id) == owes_list(db, round, id) }

  if db.stage_of(round) == :locked { return [] }
  offered = Set.of(db.projects_on_offer(round).map(((id, _)) => id))
  students = db.students_in(round)
  prove every id: Text { offered.has(id) == is_offered(db, round, id) }
  prove every id: Text { students.has(id) == db.is_student_in(round, id) }
  students.filter(id => not lists_any(db.choices, (round, id), offered))
}

fn lists_any(choices: Lists, key: InRound, project_ids: Set<Text>) -> Bool {
  claim result == saved_list(choices, key).any(id => project_ids.has(id))

  stored = choices.get(key) else return false
  list = stored.read(private_rows.read_as(key.1)) else panic("a list is saved under its owner's id")
  list.ids.any(id => project_ids.has(id))
}
