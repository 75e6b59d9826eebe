// The mail that tells people that a round has been locked, or has closed. It has only a link, so
// that no applicant's name and nobody's result is left in a mailbox.
import error
import smtp
import server/backend { Tx }
import server/jobs
import server/mail
import ./mail_settings { Mailer }
import ./state { database }

// Each job holds the id of someone to tell.
data LockMails {}
data ResultMails {}

LockMails is jobs.Queue { name = "lock_mails" }
ResultMails is jobs.Queue { name = "result_mails" }

pub fn queue_lock(edit tx: Tx, user_id: Str) { LockMails {}.add(edit tx, "locking", user_id) }
pub fn queue_result(edit tx: Tx, user_id: Str) { ResultMails {}.add(edit tx, "closing", user_id) }

// These two send their mail until the server stops. account_mail logs what's wrong with the
// settings.
pub fn send_locks() {
  (mailer, site_url) = (mail_settings.mailer(), mail_settings.site_url()) catch _ { return }
  link: Href = "{site_url}/students"
  text = "Students' lists are locked. Sign in to see who has applied, and to rank them:\n\n{link}\n"
  LockMails {}.run_calls(
    database,
    :one_peer,
    job => send(mailer, "Students' lists are locked", text, job),
  )
}

pub fn send_results() {
  (mailer, site_url) = (mail_settings.mailer(), mail_settings.site_url()) catch _ { return }
  text = "The round has closed. Sign in to see your result:\n\n{site_url}\n"
  ResultMails {}.run_calls(
    database,
    :one_peer,
    job => send(mailer, "Thesis places have been assigned", text, job),
  )
}

fn send(mailer: Mailer, subject: Str, text: Str, job: jobs.Job<Text>) {
  // There's no address for someone who has stopped taking part since their mail was queued.
  email = database.state().participants.get(job.value)?.email else return
  address =
    smtp.Address.parse_international(email) else fail jobs.give_up(error.other("bad address"))
  message = smtp.Mail {
    sender: smtp.Mailbox { name: "Thesis Match", address: mailer.sender },
    to: [smtp.Mailbox { name: "", address }],
    subject,
    text,
  }

  with mail.Transport = mailer.relay {
    jobs.require_sent(mail.try_send(job.idempotency_key, message))
  }
}
