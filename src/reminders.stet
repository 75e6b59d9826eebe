// A coordinator's reminders to those who still owe a list or a ranking in the open round.
import server/backend { After, Staff, Tx }
import ./access
import ./account
import ./account_mail
import ./applicants
import ./owing {
  could_be_placed_with, is_any_due_ranking_made, is_named, is_offered, is_ranking_due, named_ids,
  secretly_owes_list, secretly_owes_ranking,
}
import ./private_lists { read_list, saved_list }
import ./progress
import ./reminder_mail { Missing }
import ./state { InRound, Lists, Stage, State }

pub data Recipient { key id: Text, name: Text, email: Text?, is_student: Bool }

// A student who has listed only withdrawn projects is reminded too, and so is a supervisor whose
// ranking could place nobody. Naming or counting them would show what's on their list, so this only
// says that there could be such people.
pub data Reminders {
  round: Int,
  stage: Stage,
  named: List<Recipient>,
  may_be_other_students: Bool,
  may_be_other_supervisors: Bool,
}

// Who would be reminded now.
export query preview(staff: Staff, db: State, round: Int) -> Reminders {
  claim if succeeds {
    result.may_be_other_supervisors == is_any_due_ranking_made(db, round)
  }

  stage = access.round_to_change(db, round).stage
  due = with_ranking_due(staff, db, round)
  Reminders {
    round,
    stage,
    named: named_in(db, round, due).map(id => Recipient {
      id,
      name: account.name_of(db, id),
      email: db.email_in(round, id),
      is_student: db.is_student_in(round, id),
    }),
    may_be_other_students: stage != :locked
      and db.students_in(round).any(id => db.choices.has((round, id)))
      and db.projects_in(round).any(((_, project)) => not db.is_on_offer(project)),
    may_be_other_supervisors: due.any(id => db.rankings.has((round, id))),
  }
}

fn named_in(db: State, round: Int, due: [Text]) -> List<Text> {
  proved require every id: Text { due.has(id) == is_ranking_due(db, round, id) }
  claim identical(result, named_ids(db, round))
  claim every id: Text { result.has(id) == is_named(db, round, id) }

  is_locked = db.stage_of(round) == :locked
  supervisors = Set.of(due.filter(id => not db.rankings.has((round, id))))
  everyone = db.people_in(round)
  prove every id: Text {
    if is_named(db, round, id) { everyone.has(id) }
  }

  proof filter_same(
    everyone,
    id => supervisors.has(id) or (not is_locked and has_no_list(db, round, id)),
    id => is_named(db, round, id),
  )
  everyone.filter(id => supervisors.has(id) or (not is_locked and has_no_list(db, round, id)))
}

fn has_no_list(db: State, round: Int, id: Str) -> Bool {
  db.is_student_in(round, id) and not db.choices.has((round, id))
}

fn with_ranking_due(staff: Staff, db: State, round: Int) -> List<Text> {
  claim every id: Text { result.has(id) == is_ranking_due(db, round, id) }

  if db.stage_of(round) == :listing { return [] }
  rows = progress.supervisors_in(staff, db, round)
  prove every id: Text {
    rows.any(it => it.id == id) == (db.side_in(round, id) == :supervisor)
  }

  prove every row in rows {
    (row.ranking_due == :now) == is_ranking_due(db, round, row.id)
  }

  rows.filter(row => row.ranking_due == :now).map(row => row.id)
}

// Returns who was reminded, which is decided now, whatever the coordinator was shown. As for an
// invitation, the mail settings are checked before the transaction, which is Sending's `save`.
export mutation send(_: Staff, round: Int) -> After<Sending, Reminders> {
  claim succeeds == (account_mail.check_can_send returned _)
  claim if succeeds {
    identical(result, After<Sending, Reminders>(Sending { round }))
  }

  account_mail.check_can_send()
  After(Sending { round })
}

data Sending { round: Int }

Sending is backend.Change {
  fn save(self, staff: Staff, edit db: State, edit tx: Tx) -> Reminders {
    claim succeeds == (old db).is_open(@round)
    claim identical(db, old db)

    // It tells the coordinator no more than a preview would.
    claim if succeeds { identical(result, preview(staff, db, @round)) }

    // Each email is for this round, to someone who has that to do in it and hasn't had one yet.
    claim before reminder_mail.queue(_, about, id, missing) {
      about == @round
        and (old db).is_open(@round)
        and (if missing == :project_on_offer {
          secretly_owes_list(old db, @round, id)
        } else {
          secretly_owes_ranking(old db, @round, id)
            and (missing == :student_to_place) == (old db).rankings.has((@round, id))
        })
        and not reminder_mail.queue(user_id: id) called
    }

    claim if succeeds {
      every id: Text {
        if secretly_owes_list(db, @round, id) or secretly_owes_ranking(db, @round, id) {
          reminder_mail.queue(user_id: id) called
        }
      }
    }

    reminders = preview(staff, db, @round)
    for id in recipients(staff, db, @round) {
      reminder_mail.queue(edit tx, @round, id, missing_for(db, @round, id))
    }

    reminders
  }
}

// ## Who is emailed
// Everything from here on depends on what's listed and ranked, so it mustn't reach a reply.

fn recipients(staff: Staff, db: State, round: Int) -> Set<Text> {
  claim every id: Text {
    result.has(id) == (secretly_owes_list(db, round, id) or secretly_owes_ranking(db, round, id))
  }

  supervisors = with_nobody_to_place(db, round, with_ranking_due(staff, db, round))
  Set.of(with_nothing_on_offer(db, round) + supervisors)
}

fn missing_for(db: State, round: Int, recipient_id: Str) -> Missing {
  claim (result == :project_on_offer) == db.is_student_in(round, recipient_id)

  if db.is_student_in(round, recipient_id) { return :project_on_offer }
  if db.rankings.has((round, recipient_id)) { :student_to_place } else { :ranking }
}

// The students who could still list a project on offer, and haven't.
fn with_nothing_on_offer(db: State, round: Int) -> List<Text> {
  claim every id: Text { result.has(id) == secretly_owes_list(db, round, id) }

  if db.stage_of(round) == :locked { return [] }
  offered = Set.of(db.projects_on_offer(round).map(((id, _)) => id))
  students = db.students_in(round)
  prove every id: Text { offered.has(id) == is_offered(db, round, id) }
  prove every id: Text { students.has(id) == db.is_student_in(round, id) }
  students.filter(id => not lists_any(db.choices, (round, id), offered))
}

// The supervisors whose ranking is due, and could place nobody.
fn with_nobody_to_place(db: State, round: Int, due: [Text]) -> List<Text> {
  proved require every id: Text { due.has(id) == is_ranking_due(db, round, id) }
  claim every id: Text { result.has(id) == secretly_owes_ranking(db, round, id) }

  due.filter(id => not could_place_anyone(db, round, id))
}

fn could_place_anyone(db: State, round: Int, supervisor_id: Str) -> Bool {
  claim result == any student in saved_list(db.rankings, (round, supervisor_id)) {
    could_be_placed_with(db, round, student, supervisor_id)
  }

  ranked = read_list(db.rankings, (round, supervisor_id)).filter(id => db.is_student_in(round, id))
  if db.stage_of(round) != :locked { return not ranked.is_empty() }
  offered = Set.of(applicants.on_offer_from(db, round, supervisor_id).map(project => project.id))
  ranked.any(id => lists_any(db.choices, (round, id), offered))
}

fn lists_any(choices: Lists, key: InRound, project_ids: Set<Text>) -> Bool {
  claim result == saved_list(choices, key).any(id => project_ids.has(id))

  read_list(choices, key).any(id => project_ids.has(id))
}
