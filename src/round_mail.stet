// The notices that a round has been locked or has closed. They link to the app, so that no
// applicant's name and nobody's result is left in a mailbox.
import error
import smtp
import server/backend { Tx }
import server/jobs
import server/mail
import ./mail_settings { Mailer }
import ./state { database }

// Each job holds the id of someone to tell.
data LockMails {}
data ResultMails {}

LockMails is jobs.Queue { name = "lock_mails" }
ResultMails is jobs.Queue { name = "result_mails" }

pub fn queue_lock(edit tx: Tx, user_id: Str) { LockMails {}.add(edit tx, "locking", user_id) }
pub fn queue_result(edit tx: Tx, user_id: Str) { ResultMails {}.add(edit tx, "closing", user_id) }

pub fn run_lock_queue() {
  run_queue(LockMails {}, "Students' lists are locked", site_url => {
    link: Href = "{site_url}/students"
    "Students' lists are locked. Sign in to see who has applied, and to rank them:\n\n{link}\n"
  })
}

pub fn run_result_queue() {
  run_queue(ResultMails {}, "Thesis places have been assigned", site_url => {
    "The round has closed. Sign in to see your result:\n\n{site_url}\n"
  })
}

// Runs until the server stops. account_mail logs what's wrong with the settings.
fn run_queue<Q: jobs.Queue of Text>(queue: Q, subject: Str, wording: fn(Href) -> Text) {
  (mailer, site_url) = mail_settings.read_all() catch _ { return }
  text = wording(site_url)
  queue.run_calls(database, :one_peer, job => {
    message = mail_to(mailer, job.value, subject, text) else return
    with mail.Transport = mailer.relay {
      jobs.require_sent(mail.try_send(job.idempotency_key, message))
    }
  })
}

// Returns none for someone who has stopped taking part since their mail was queued.
pub fn mail_to(mailer: Mailer, user_id: Str, subject: Str, text: Str) -> smtp.Mail? {
  email = try database.state().participants.get(user_id)?.email
  address =
    smtp.Address.parse_international(email) else fail jobs.give_up(error.other("bad address"))
  smtp.Mail {
    sender: smtp.Mailbox { name: "Thesis Match", address: mailer.sender },
    to: [smtp.Mailbox { name: "", address }],
    subject,
    text,
  }
}
