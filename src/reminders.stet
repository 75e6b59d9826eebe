// A coordinator's reminders to those who still owe a list or a ranking in the open round.
import server/backend { Staff, Tx }
import ./access
import ./progress
import ./round_mail
import ./state { Side, State }

pub data Recipient { key id: Text, name: Text, email: Text?, side: Side }

pub data Reminders { round: Int, named: List<Recipient> }

// Who would be reminded now.
export query preview(staff: Staff, db: State, round: Int) -> Reminders {
  stage = access.round_to_change(db, round).stage
  shown = progress.of_round(staff, db, round)
  students = shown.students
    .filter(it => stage != :locked and not it.has_list)
    .map(it => Recipient { id: it.id, name: it.name, email: it.email, side: :student })
  supervisors = shown.supervisors
    .filter(it => stage != :listing and it.owes_ranking)
    .map(it => Recipient {
      id: it.id,
      name: it.name,
      email: db.email_in(round, it.id),
      side: :supervisor,
    })

  Reminders { round, named: students + supervisors }
}

// Returns who was reminded, which is decided now, whatever the coordinator was shown.
export mutation send(staff: Staff, edit db: State, edit tx: Tx, round: Int) -> Reminders {
  reminders = preview(staff, db, round)
  for person in reminders.named {
    round_mail.queue_reminder(edit tx, round, person.id, person.side)
  }

  reminders
}
