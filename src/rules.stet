// The rules that every change obeys, whichever mutation makes it. If one is broken, nothing is
// saved. Mutations check first, so that they can say why they refuse.
part of state

pub State is saved_state.Stored {
  keeps_members = true
  keeps_jobs = true
  staff_role = Role.manager.rank  // The lowest rank for an export that takes `Staff`.

  fn rules(before: State, after: State, edit tx: Tx) {
    // A new table won't compile until it's listed here.
    State { colleagues, jobs, candidates, scorecards, requests } = after

    only_own_entry = colleagues.all_changes(before.colleagues, (id, _, _) => id == tx.user_id)
    tx.guard_rule(
      "an interviewer changes nobody's entry but their own",
      only_own_entry or tx.role >= Role.manager.rank,
    )

    only_own_jobs = jobs.all_changes(before.jobs, (_, old_job, new_job) => {
      job = new_job else return false
      is_handover = old_job is some(previous)
        and previous.details == job.details
        and previous.is_closed == job.is_closed
      if is_handover and tx.role >= Role.admin.rank { return true }
      (old_job?.manager_id else job.manager_id) == tx.user_id and tx.role >= Role.manager.rank
    })

    tx.guard_rule("only its manager opens or changes a job", only_own_jobs)

    managers_never_judge = jobs.all_changes(before.jobs, (_, old_job, new_job) => {
      job = new_job else return true
      previous_id = old_job?.manager_id else job.manager_id
      job.keeps_managers_out()
        and (previous_id == job.manager_id or job.past_manager_ids.has(previous_id))
    })

    tx.guard_rule("nobody interviews for a job that they've managed", managers_never_judge)

    only_own_candidates = candidates.all_changes(before.candidates, (_, old_row, new_row) => {
      job_id = old_row?.job_id else new_row?.job_id else ""
      (new_row?.job_id else job_id) == job_id and before.jobs.get(job_id)?.manager_id == tx.user_id
    })

    tx.guard_rule(
      "a candidate stays with one job, and only its manager changes them",
      only_own_candidates,
    )

    only_adds_own = scorecards.all_changes(before.scorecards, (id, old_row, new_row) => {
      if new_row is none { return not candidates.has(id) }  // They go with an erased candidate.
      adds_own_scorecard(unsealed(old_row), unsealed(new_row), tx.user_id)
        and before.may_file(id, tx.user_id)
    })

    tx.guard_rule("interviewers add their own scorecards, and nobody changes one", only_adds_own)

    marks_once = scorecards.all_changes(
      before.scorecards,
      (_, _, new_row) => marks_each_skill_once(unsealed(new_row), tx.user_id),
    )
    tx.guard_rule("nobody marks a candidate's skill twice", marks_once)

    stages_in_order = candidates.all_changes(before.candidates, (_, old_row, new_row) => {
      (from, to) = (old_row?.stage else :interviewing, new_row?.stage else return true)
      from == to or from.can_become(to)
    })

    tx.guard_rule("a candidate moves one stage at a time", stages_in_order)

    judged_first = candidates.all_changes(before.candidates, (id, old_row, new_row) => {
      candidate = new_row else return true
      if not candidate.stage.needs_marks or old_row?.stage == candidate.stage { return true }
      jobs.get(candidate.job_id) is some(job) and is_fully_judged(job, unsealed(scorecards.get(id)))
    })

    tx.guard_rule("no offer or decline while a skill lacks a qualified mark", judged_first)

    only_managers_ask = requests.all_changes(before.requests, (key, _, new_row) => {
      if new_row is none { return true }
      candidate = candidates.get(key.0) else return false
      jobs.get(candidate.job_id)?.manager_id == tx.user_id
    })

    tx.guard_rule("only a job's manager asks for an interview", only_managers_ask)
  }

  // This is also tested on all the saved rows when a new release starts.
  fn invariants(before: State, after: State, edit checks: saved_state.Checks) {
    new_offers_fit = after.candidates.all_changes(before.candidates, (_, old_row, new_row) => {
      candidate = new_row else return true
      if not candidate.stage.takes_opening or old_row?.stage.takes_opening == true { return true }
      after.offers_fit(candidate.job_id)
    })

    openings_suffice = after.jobs.all_changes(before.jobs, (id, old_job, new_job) => {
      previous = old_job else return true
      new_job?.details.openings == previous.details.openings or after.offers_fit(id)
    })

    checks.guard_rule("offers never outnumber the openings", new_offers_fit and openings_suffice)
  }
}

fn adds_own_scorecard(earlier: [Scorecard], filed: [Scorecard], user_id: Str) -> Bool {
  filed.size == earlier.size + 1
    and filed[..earlier.size] == earlier
    and filed[earlier.size].author_id == user_id
}

fn State.may_file(self, candidate_id: Str, user_id: Str) -> Bool {
  candidate = @candidates.get(candidate_id) else return false
  candidate.stage is :interviewing
    and @jobs.get(candidate.job_id) is some(job)
    and job.details.has_judge(user_id)
}

fn marks_each_skill_once(filed: [Scorecard], user_id: Str) -> Bool {
  own_marks = filed.filter(card => card.author_id == user_id).flat_map(card => card.marks)
  Set.of(own_marks.map(mark => unicode.name_key(mark.skill))).size == own_marks.size
}

// This doesn't use coverage.stet, or one mistake there would change both the code and its rule.
fn is_fully_judged(job: Job, filed: [Scorecard]) -> Bool {
  job.details.skills.all(skill => filed.any(card => {
    skill.judge_ids.has(card.author_id) and card.marks.any(mark => skill.is_named(mark.skill))
  }))
}

fn State.offers_fit(self, job_id: Str) -> Bool {
  @jobs.get(job_id) is some(job) and @offers_for(job_id) <= job.details.openings
}
