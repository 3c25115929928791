// Closing a job when its hiring is over, and erasing a candidate who is out of the running.
import calls { Seen }
import server/backend { Tx, User }
import ./access
import ./records { Decision, Job }
import ./state { State }

// Withdraws everyone who is still interviewing. `seen` has their ids, as the manager was shown
// them.
export mutation close_job(
  user: User,
  edit db: State,
  edit tx: Tx,
  id: Text,
  seen: Seen<List<Text>>,
) {
  job = access.managed_job(db, user, id)
  remaining = access.candidate_ids(db, user, id)
    .filter(it => access.visible_candidate(db, user, it).0.is_interviewing)
  seen.check_unchanged(remaining)

  withdrawal = Decision {
    stage: :withdrawn,
    manager_id: user.id,
    at: tx.now,
    reason: "The job was closed.",
  }

  for candidate_id in remaining {
    invariant only_withdraws(old db, db)

    (candidate, _) = access.managed_candidate(db, user, candidate_id)
    if candidate.stage is :interviewing { db.record_decision(candidate_id, candidate, withdrawal) }
  }

  db.jobs.put(id, Job { ..job, is_closed: true })
}

// Each candidate is as they were, or has been withdrawn once.
spec fn only_withdraws(before: State, after: State) -> Bool {
  every id: Text {
    (was, now) = (before.candidates.row(id), after.candidates.row(id))
    identical(was, now)
      or (was is some(earlier)
        and now is some(later)
        and later.stage is :withdrawn
        and later.history.size == earlier.history.size + 1
        and later.history[earlier.history.size].stage is :withdrawn)
  }
}

export mutation reopen_job(user: User, edit db: State, id: Text) {
  job = access.managed_job(db, user, id)
  db.jobs.put(id, Job { ..job, is_closed: false })
}

export mutation erase_candidate(user: User, edit db: State, id: Text) {
  (candidate, _) = access.managed_candidate(db, user, id)
  if not candidate.stage.is_out() {
    fail calls.invalid("Only a candidate who has been declined or withdrawn can be erased.")
  }

  db.candidates.remove(id)
  db.scorecards.remove(id)
  _ = db.opt_outs.remove_range(:under(id))
}
