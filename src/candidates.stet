// Adding candidates, and their profiles.
import calls { Edit }
import server/backend { Tx, User }
import ../share/profile { Profile }
import ../share/stage { Stage }
import ./access
import ./jobs { ShownJob }
import ./records { Candidate }
import ./state { State }

// `stage` is none while it's sealed from the user.
pub data ShownCandidate {
  key id: Text,
  profile: Profile,
  is_interviewing: Bool,
  stage: Stage?,
  job: ShownJob,
}

export query one(user: User, db: State, id: Text) -> ShownCandidate {
  (candidate, job) = access.visible_candidate(db, user, id)
  ShownCandidate {
    id,
    profile: candidate.profile,
    is_interviewing: candidate.is_interviewing,
    stage: access.stage_of(db, user, id),
    job: jobs.shown(db, user, candidate.job_id, job),
  }
}

export mutation add(
  user: User,
  edit db: State,
  edit tx: Tx,
  job_id: Text,
  profile: Profile,
) -> Text {
  job = access.managed_job(db, user, job_id)
  if job.is_closed { fail calls.invalid("This job is closed. Reopen it first.") }
  id = tx.new_id()
  db.candidates.insert(id, Candidate { job_id, profile })
  id
}

export mutation update(user: User, edit db: State, id: Text, change: Edit<Profile>) -> Profile {
  (candidate, _) = access.managed_candidate(db, user, id)
  changed = Candidate { ..candidate, profile: change.over(candidate.profile) }
  db.candidates.put(id, changed)
  changed.profile
}
