// Adding candidates, and their profiles.
import calls { Edit }
import server/backend { Tx, User }
import ../share/profile { Profile, href_of }
import ../share/stage { Stage }
import ./access
import ./jobs { ShownJob }
import ./records { Candidate }
import ./state { State }

// `stage` is none while it's sealed from the user.
pub data ShownCandidate {
  key id: Text,
  profile: Profile,
  is_interviewing: Bool,
  stage: Stage?,
  job: ShownJob,
}

export query one(user: User, db: State, id: Text) -> ShownCandidate {
  (candidate, job) = access.visible_candidate(db, user, id)
  ShownCandidate {
    id,
    profile: candidate.profile,
    is_interviewing: candidate.is_interviewing,
    stage: access.stage_of(db, user, id),
    job: jobs.shown(db, user, candidate.job_id, job),
  }
}

export mutation add(
  user: User,
  edit db: State,
  edit tx: Tx,
  job_id: Text,
  profile: Profile,
) -> Text {
  job = access.managed_job(db, user, job_id)
  if job.is_closed { fail calls.invalid("This job is closed. Reopen it first.") }
  check_link(profile.link)
  id = tx.new_id()
  db.candidates.insert(id, Candidate { job_id, profile })
  id
}

export mutation update(user: User, edit db: State, id: Text, change: Edit<Profile>) -> Profile {
  (candidate, _) = access.managed_candidate(db, user, id)
  changed = Candidate { ..candidate, profile: change.over(candidate.profile) }
  check_link(changed.profile.link)
  db.candidates.put(id, changed)
  changed.profile
}

fn check_link(link: Str) {
  claim succeeds == (link.is_empty() or href_of(link) is not none)

  if not link.is_empty() and href_of(link) is none {
    fail calls.invalid(fault_in(link), field: "link")
  }
}

// Why a link has no button.
fn fault_in(link: Str) -> Literal {
  after_scheme = link.cut_text("://").1 else ""
  site = after_scheme.cut('/').0.cut('?').0.cut('#').0
  if link.has('\\') {
    "A link can't have a backslash in it."
  } else if site.has('@') {
    "A link can't have a user name or a password in it."
  } else if link.trim().bytes.any(byte => byte < ' ') {
    "A link can't have a control character, such as a tab, in it."
  } else {
    "That link doesn't name a valid site."
  }
}
