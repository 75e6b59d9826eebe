// The mail that tells people that a round has closed. It has only a link, so that nobody's result
// is left in a mailbox.
import error
import smtp
import server/backend { Tx }
import server/jobs
import server/mail
import ./mail_settings { Mailer }
import ./state { database }

// Each job holds the id of someone to tell.
data ResultMails {}

ResultMails is jobs.Queue { name = "result_mails" }

pub fn queue(edit tx: Tx, user_id: Str) { ResultMails {}.add(edit tx, "closing", user_id) }

// Sends the mail until the server stops. account_mail logs what's wrong with the settings.
pub fn send_all() {
  (mailer, site_url) = (mail_settings.mailer(), mail_settings.site_url()) catch _ { return }
  ResultMails {}.run_calls(database, :one_peer, job => send(mailer, site_url, job))
}

fn send(mailer: Mailer, site_url: Href, job: jobs.Job<Text>) {
  // There's no address for someone who has stopped taking part since the round closed.
  email = database.state().participants.get(job.value)?.email else return
  address =
    smtp.Address.parse_international(email) else fail jobs.give_up(error.other("bad address"))
  message = smtp.Mail {
    sender: smtp.Mailbox { name: "Thesis Match", address: mailer.sender },
    to: [smtp.Mailbox { name: "", address }],
    subject: "Thesis places have been assigned",
    text: "The round has closed. Sign in to see your result:\n\n{site_url}\n",
  }

  with mail.Transport = mailer.relay {
    jobs.require_sent(mail.try_send(job.idempotency_key, message))
  }
}
