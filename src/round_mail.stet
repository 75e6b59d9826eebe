// The mail that tells people that a round has been locked or has closed, or reminds them of it. It
// links to the app, so that no applicant's name and nobody's result is left in a mailbox.
import error
import json { Json }
import logging
import smtp
import time
import server/backend { Tx }
import server/jobs
import server/mail
import server/rules
import ./mail_settings { Mailer }
import ./state { database, Round, Schedule, State }

// Each job holds the id of someone to tell.
data LockMails {}
data ResultMails {}

LockMails is jobs.Queue { name = "lock_mails" }
ResultMails is jobs.Queue { name = "result_mails" }

pub fn queue_lock(edit tx: Tx, user_id: Str) { LockMails {}.add(edit tx, "locking", user_id) }
pub fn queue_result(edit tx: Tx, user_id: Str) { ResultMails {}.add(edit tx, "closing", user_id) }

data Reminder { round: Int, user_id: Text, is_student: Bool, has_ranking: Bool = false }
Reminder is Json { is_saved = true }

data ReminderMails {}

ReminderMails is jobs.Queue {
  name = "reminder_mails"
  Value = Reminder
}

pub fn queue_reminder(edit tx: Tx, round: Int, user_id: Str, is_student: Bool, has_ranking: Bool) {
  ReminderMails {}.add(edit tx, "reminding", Reminder { round, user_id, is_student, has_ranking })
}

// These three send their mail until the server stops. account_mail logs what's wrong with the
// settings.
pub fn send_locks() {
  (mailer, site_url) = (mail_settings.mailer(), mail_settings.site_url()) catch _ { return }
  link: Href = "{site_url}/students"
  text = "Students' lists are locked. Sign in to see who has applied, and to rank them:\n\n{link}\n"
  LockMails {}.run_calls(
    database,
    :one_peer,
    job => send(mailer, "Students' lists are locked", text, job),
  )
}

pub fn send_results() {
  (mailer, site_url) = (mail_settings.mailer(), mail_settings.site_url()) catch _ { return }
  text = "The round has closed. Sign in to see your result:\n\n{site_url}\n"
  ResultMails {}.run_calls(
    database,
    :one_peer,
    job => send(mailer, "Thesis places have been assigned", text, job),
  )
}

pub fn send_reminders() {
  (mailer, site_url) = (mail_settings.mailer(), mail_settings.site_url()) catch _ { return }
  ReminderMails {}.run(
    database,
    :one_peer,
    job => {
      send_reminder(mailer, site_url, job)
      job.idempotency_key
    },
    (db, _, _, key) => db.handed_over.remove(key),
    options: jobs.Options { waits: jobs.doubling(1s, 5m), give_up: :not_ever },
  )
}

// The queue retries a reminder as it does any mail, at the relay's pace. To keep that from making a
// second copy, each is marked as handed over just before the relay can take it.
fn send_reminder(mailer: Mailer, site_url: Href, job: jobs.Job<Reminder>) {
  (reminder, key) = (job.value, job.idempotency_key)
  if is_handed_over(key) { return log_given_up("an earlier try was cut short") }
  if not can_still_act(database.state(), reminder) { return }
  round = database.state().rounds.get(reminder.round) else panic("a round is kept")
  (subject, text) = reminder_wording(site_url, round, reminder)
  message = mail_to(mailer, reminder.user_id, subject, text) else return
  verdict = mail.try_send_smtp_if(mailer.relay, key, message, confirm: () => {
    database.change(rules.no_caller(), (db, tx) => db.handed_over.put(key, tx.now))
    true
  })

  match verdict {
    :done(_) => {}
    :give_up(reason, _) | :outcome_unknown(reason) => log_given_up("{reason}")
    :retry(_) | :busy(_) => {
      // The relay hasn't taken it, even if it has seen all of it.
      if is_handed_over(key) {
        database.change(rules.no_caller(), (db, _) => db.handed_over.remove(key))
      }

      jobs.require_sent(verdict)
    }
  }
}

fn is_handed_over(key: Str) -> Bool { database.state().handed_over.has(key) }

fn log_given_up(reason: LogLine) {
  logging.error("a reminder may not have arrived, and won't be tried again: {reason}")
}

// Mail can be held up for days.
fn can_still_act(db: State, reminder: Reminder) -> Bool {
  Reminder { round, user_id, is_student, .. } = reminder
  db.is_open(round) and match db.side_of(user_id) {
    some(:student) => is_student and db.stage_of(round) != :locked
    some(:supervisor) => not is_student
    none => false
  }
}

// Returns the subject and the text. They have to read well after the date has passed, too.
fn reminder_wording(site_url: Href, round: Round, reminder: Reminder) -> (Text, Text) {
  Schedule { title, due } = round.schedule
  date = "{time.month_names[due.month - 1]} {due.day}, {due.year}"
  if reminder.is_student {
    link: Href = "{site_url}/projects"
    missing = "You haven't listed any project that's on offer in “{title}”."
    (
      "Reminder: list your projects",
      "{missing} The due date is {date}. Sign in to make your list:\n\n{link}\n",
    )
  } else {
    link: Href = "{site_url}/students"
    (missing, whom) = match (reminder.has_ranking, round.stage) {
      (false, _) => ("You haven't ranked any students in “{title}”.", "them")
      (true, :locked) => ("You've ranked none of your applicants in “{title}”.", "them")
      (true, _) => ("Nobody on your ranking is a student in “{title}” any more.", "its students")
    }

    (
      "Reminder: rank the students",
      "{missing} The due date is {date}. Sign in to rank {whom}:\n\n{link}\n",
    )
  }
}

fn send(mailer: Mailer, subject: Str, text: Str, job: jobs.Job<Text>) {
  message = mail_to(mailer, job.value, subject, text) else return
  with mail.Transport = mailer.relay {
    jobs.require_sent(mail.try_send(job.idempotency_key, message))
  }
}

// Returns none for someone who has stopped taking part since their mail was queued.
fn mail_to(mailer: Mailer, user_id: Str, subject: Str, text: Str) -> smtp.Mail? {
  email = try database.state().participants.get(user_id)?.email
  address =
    smtp.Address.parse_international(email) else fail jobs.give_up(error.other("bad address"))
  smtp.Mail {
    sender: smtp.Mailbox { name: "Thesis Match", address: mailer.sender },
    to: [smtp.Mailbox { name: "", address }],
    subject,
    text,
  }
}
