// A reminder's way from the queue to the relay. reminders.stet decides who gets one.
import json { Json }
import logging
import time
import server/backend { Tx }
import server/jobs
import server/mail
import server/rules
import ./mail_settings { Mailer }
import ./round_mail { mail_to }
import ./state { database, Round, Schedule, State }

// What someone lacked when they were reminded. A student has listed no project that's on offer. A
// supervisor has no ranking, or has one with no student whom it could place.
pub type Missing = project_on_offer | ranking | student_to_place

// Queued reminders outlast an upgrade, so they're saved with the flags that earlier releases wrote.
// `has_ranking` has a default because the first of them didn't write it. That one never reminded a
// supervisor who had a ranking.
data Reminder { round: Int, user_id: Text, is_student: Bool, has_ranking: Bool = false }
Reminder is Json { is_saved = true }

fn Reminder.new(round: Int, user_id: Str, missing: Missing) -> Reminder {
  claim result.round == round and result.user_id == user_id and result.missing() == missing

  Reminder {
    round,
    user_id,
    is_student: missing == :project_on_offer,
    has_ranking: missing == :student_to_place,
  }
}

fn Reminder.missing(self) -> Missing {
  if @is_student { :project_on_offer } else if @has_ranking { :student_to_place } else { :ranking }
}

data ReminderMails {}

ReminderMails is jobs.Queue {
  name = "reminder_mails"
  Value = Reminder
}

pub fn queue(edit tx: Tx, round: Int, user_id: Str, missing: Missing) {
  ReminderMails {}.add(edit tx, "reminding", Reminder(round, user_id, missing))
}

// Runs until the server stops. account_mail logs what's wrong with the settings.
pub fn run_queue() {
  (mailer, site_url) = mail_settings.read_all() catch _ { return }
  ReminderMails {}.run(
    database,
    :one_peer,
    job => {
      deliver(mailer, site_url, job)
      job.idempotency_key
    },
    (db, _, _, key) => db.handed_over.remove(key),
    options: jobs.Options { waits: jobs.doubling(1s, 5m), give_up: :not_ever },
  )
}

// The queue retries a reminder as it does any mail, at the relay's pace. To keep that from making a
// second copy, each is marked as handed over just before the relay can take it.
fn deliver(mailer: Mailer, site_url: Href, job: jobs.Job<Reminder>) {
  (reminder, key) = (job.value, job.idempotency_key)
  if is_handed_over(key) { return log_given_up("an earlier try was cut short") }
  if not can_still_act(database.state(), reminder) { return }
  round = database.state().rounds.get(reminder.round) else panic("a round is kept")
  (subject, text) = wording(site_url, round, reminder.missing())
  message = mail_to(mailer, reminder.user_id, subject, text) else return
  verdict = mail.try_send_smtp_if(mailer.relay, key, message, confirm: () => {
    database.change(rules.no_caller(), (db, tx) => db.handed_over.put(key, tx.now))
    true
  })

  match verdict {
    :done(_) => {}
    :give_up(reason, _) | :outcome_unknown(reason) => log_given_up("{reason}")
    :retry(_) | :busy(_) => {
      // The relay hasn't taken it, even if it has seen all of it.
      if is_handed_over(key) {
        database.change(rules.no_caller(), (db, _) => db.handed_over.remove(key))
      }

      jobs.require_sent(verdict)
    }
  }
}

fn is_handed_over(key: Str) -> Bool { database.state().handed_over.has(key) }

fn log_given_up(reason: LogLine) {
  logging.error("a reminder may not have arrived, and won't be tried again: {reason}")
}

// Mail can be held up for days.
fn can_still_act(db: State, reminder: Reminder) -> Bool {
  Reminder { round, user_id, is_student, .. } = reminder
  db.is_open(round) and match db.side_of(user_id) {
    some(:student) => is_student and db.stage_of(round) != :locked
    some(:supervisor) => not is_student
    none => false
  }
}

// Returns the subject and the text. They have to read well after the date has passed, too.
fn wording(site_url: Href, round: Round, missing: Missing) -> (Text, Text) {
  Schedule { title, due } = round.schedule
  (lack, task) = match missing {
    :project_on_offer =>
      ("You haven't listed any project that's on offer in “{title}”.", "make your list")
    :ranking => ("You haven't ranked any students in “{title}”.", "rank them")
    :student_to_place if round.stage == :locked =>
      ("You've ranked none of your applicants in “{title}”.", "rank them")
    :student_to_place =>
      ("Nobody on your ranking is a student in “{title}” any more.", "rank its students")
  }

  (subject, screen) = if missing == :project_on_offer {
    ("Reminder: list your projects", "projects")
  } else {
    ("Reminder: rank the students", "students")
  }

  link: Href = "{site_url}/{screen}"
  date = "{time.month_names[due.month - 1]} {due.day}, {due.year}"
  (subject, "{lack} The due date is {date}. Sign in to {task}:\n\n{link}\n")
}
