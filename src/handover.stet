// Giving a job to another hiring manager, as when its own leaves. Only an admin can.
import calls { Seen }
import server/backend { Tx, User }
import ../share/roles { Role }
import ./access
import ./records { Job }
import ./state { State }

pub data Assignment { key job_id: Text, title: Text, manager_id: Text }

fn Assignment.new(job_id: Str, job: Job) -> Assignment {
  Assignment { job_id, title: job.details.title, manager_id: job.manager_id }
}

export query assignments(user: User, db: State) -> List<Assignment> {
  access.jobs_to_assign(db, user).map(((id, job)) => Assignment(id, job))
}

export mutation give(user: User, edit db: State, edit tx: Tx, seen: Seen<Assignment>, to: Text) {
  id = seen.value.job_id
  var job = access.job_to_assign(db, user, id)
  seen.check_unchanged(Assignment(id, job))

  is_manager = tx.members.get(to) is some(it) and it.role >= Role.manager.rank and not it.disabled
  if not is_manager { fail calls.invalid("Choose a hiring manager.") }

  job.past_manager_ids.push(job.manager_id)
  job.manager_id = to
  if not job.keeps_managers_out() {
    fail calls.invalid("{db.name_of(to)} interviews for this job, so can't manage it.")
  }

  // An admin may not see the candidates, so this doesn't say which.
  if db.has_stood_aside_in(id, to) {
    fail calls.invalid(
      "{db.name_of(to)} has stood aside from a candidate for this job, so can't manage it."
    )
  }

  db.jobs.put(id, job)
}
