// Tells an interviewer that they've been asked, and a manager that someone whom they asked has
// pulled out. Each mail has only a link, so that nothing about anyone is left in a mailbox.
//
// Each kind has its own queue, whose sender runs until the server stops, and tries again later if a
// mail fails. account_mail.stet logs what's wrong with the settings.
import error
import json { Json }
import smtp
import server/jobs
import server/mail
import server/saved_state { Tx }
import ../share/roles { Role }
import ./mail_settings { Mailer }
import ./state { database }

// ## A new request, to its interviewer

// What each job holds. It keeps the name that saved/ knows it by.
data Notice { candidate_id: Text, person_id: Text }
Notice is Json { is_saved = true }

data NewRequests {}

NewRequests is jobs.Queue {
  name = "interview_requests"
  Value = Notice
}

pub fn enqueue_new(edit tx: Tx, candidate_id: Str, person_id: Str) {
  NewRequests {}.add(edit tx, person_id, Notice { candidate_id, person_id })
}

pub fn send_new_requests() {
  (mailer, site_url) = (mail_settings.mailer(), mail_settings.site_url()) catch _ { return }
  NewRequests {}.run_calls(database, :one_peer, job => tell_interviewer(mailer, site_url, job))
}

fn tell_interviewer(mailer: Mailer, site_url: Href, job: jobs.Job<Notice>) {
  Notice { candidate_id, person_id } = job.value
  if not database.state().requests.has((candidate_id, person_id)) { return }

  member = database.members().get(person_id) else return
  link: Href = "{site_url}/candidates/{candidate_id}"
  deliver(
    mailer,
    job.idempotency_key,
    member.name,
    "You've been asked to interview a candidate",
    "See who it is and which skills to test, and then file your scorecard:\n\n{link}\n",
  )
}

// ## An ended request, to its manager

// Each job holds a candidate's id.
data EndedRequests {}
EndedRequests is jobs.Queue { name = "ended_requests" }

pub fn enqueue_ended(edit tx: Tx, candidate_id: Str) {
  EndedRequests {}.add(edit tx, candidate_id, candidate_id)
}

pub fn send_ended_requests() {
  (mailer, site_url) = (mail_settings.mailer(), mail_settings.site_url()) catch _ { return }
  EndedRequests {}.run_calls(database, :one_peer, job => tell_manager(mailer, site_url, job))
}

// It goes to whoever manages the candidate now, if anyone does.
fn tell_manager(mailer: Mailer, site_url: Href, job: jobs.Job<Text>) {
  job_id = database.state().job_id_of(job.value) else return
  manager_id = database.state().jobs.get(job_id)?.manager_id else return
  member = database.members().get(manager_id) else return
  if member.disabled or member.role < Role.manager.rank { return }

  link: Href = "{site_url}/candidates/{job.value}"
  deliver(
    mailer,
    job.idempotency_key,
    member.name,
    "A request for an interview has ended",
    "A colleague can't do an interview for one of your jobs. See who else could:\n\n{link}\n",
  )
}

// ## Either kind

fn deliver(mailer: Mailer, key: Str, to: Str, subject: Str, text: Str) {
  address = smtp.Address.parse_international(to) else fail jobs.give_up(error.other("bad address"))
  message = smtp.Mail {
    sender: smtp.Mailbox { name: "Shortlist", address: mailer.sender },
    to: [smtp.Mailbox { name: "", address }],
    subject,
    text,
  }

  jobs.require_sent(mail.try_send_smtp(mailer.relay, key, message))
}
