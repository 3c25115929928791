// The rules that every change obeys, whichever mutation makes it. If one is broken, nothing is
// saved. Mutations check first, so that they can say why they refuse.
part of state

pub State is saved_state.Stored {
  keeps_members = true
  keeps_jobs = true
  staff_role = Role.manager.rank  // The lowest rank for an export that takes `Staff`.

  fn rules(before: State, after: State, edit tx: Tx) {
    // A new table won't compile until it's listed here.
    State { colleagues, jobs, candidates } = after

    only_own_entry = colleagues.all_changes(before.colleagues, (id, _, _) => id == tx.user_id)
    tx.guard_rule(
      "an interviewer changes nobody's entry but their own",
      only_own_entry or tx.role >= Role.manager.rank,
    )

    only_own_jobs = jobs.all_changes(before.jobs, (_, old_job, new_job) => {
      job = new_job else return false
      (old_job?.manager_id else job.manager_id) == tx.user_id and tx.role >= Role.manager.rank
    })

    tx.guard_rule("only its manager opens or changes a job", only_own_jobs)

    managers_never_judge = jobs.all_changes(before.jobs, (_, _, new_job) => {
      job = new_job else return true
      not job.details.has_judge(job.manager_id)
    })

    tx.guard_rule("nobody interviews for a job that they've managed", managers_never_judge)

    only_own_candidates = candidates.all_changes(before.candidates, (_, old_row, new_row) => {
      job_id = old_row?.job_id else new_row?.job_id else ""
      (new_row?.job_id else job_id) == job_id and before.jobs.get(job_id)?.manager_id == tx.user_id
    })

    tx.guard_rule(
      "a candidate stays with one job, and only its manager changes them",
      only_own_candidates,
    )
  }
}
