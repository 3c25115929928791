// Tells an interviewer that they've been asked. The mail has only a link, so that nothing about a
// candidate is left in a mailbox.
import error
import json { Json }
import smtp
import server/jobs
import server/mail
import server/saved_state { Tx }
import ./mail_settings { Mailer }
import ./state { database }

data Notice { candidate_id: Text, person_id: Text }
Notice is Json { is_saved = true }

data Notices {}

Notices is jobs.Queue {
  name = "interview_requests"
  Value = Notice
}

pub fn enqueue(edit tx: Tx, candidate_id: Str, person_id: Str) {
  Notices {}.add(edit tx, person_id, Notice { candidate_id, person_id })
}

// Sends the mail until the server stops. account_mail.stet logs what's wrong with the settings.
pub fn send_all() {
  (mailer, site_url) = (mail_settings.mailer(), mail_settings.site_url()) catch _ { return }
  Notices {}.run_calls(database, :one_peer, job => send(mailer, site_url, job))
}

// If this fails, it's called again later.
fn send(mailer: Mailer, site_url: Href, job: jobs.Job<Notice>) {
  Notice { candidate_id, person_id } = job.value
  if not database.state().requests.has((candidate_id, person_id)) { return }

  member = database.members().get(person_id) else return
  address =
    smtp.Address.parse_international(member.name) else fail jobs.give_up(error.other("bad address"))
  link: Href = "{site_url}/candidates/{candidate_id}"
  message = smtp.Mail {
    sender: smtp.Mailbox { name: "Shortlist", address: mailer.sender },
    to: [smtp.Mailbox { name: "", address }],
    subject: "You've been asked to interview a candidate",
    text: "See who it is and which skills to test, and then file your scorecard:\n\n{link}\n",
  }

  jobs.require_sent(mail.try_send_smtp(mailer.relay, job.idempotency_key, message))
}
