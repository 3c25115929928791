// The rules that every change obeys, whichever mutation makes it. If one is broken, nothing is
// saved. Mutations check first, so that they can say why they refuse.
//
// Each rule is checked at every change. `proved require` also proves that no mutation breaks it.
// `was` is none for a row that's being added, and `now` for one that's removed.
part of state

pub State is saved_state.Stored {
  keeps_members = true
  keeps_jobs = true
  staff_role = Role.manager.rank  // The lowest rank for an export that takes `Staff`.

  // Each of these is below, under the same heading, with its helpers.
  fn rules(before: State, after: State, edit tx: Tx) {
    // A new table won't compile until it's listed here.
    State { colleagues: _, jobs: _, candidates: _, scorecards: _, requests: _, opt_outs: _ } = after

    // Colleagues
    interviewers_edit_only_themselves(before, after, edit tx)
    nobody_takes_a_colleagues_name(before, after, edit tx)

    // Jobs
    only_its_manager_changes_a_job(before, after, edit tx)
    managers_never_interview(before, after, edit tx)
    a_job_lists_nothing_twice(before, after, edit tx)

    // Candidates
    only_its_manager_changes_a_candidate(before, after, edit tx)
    new_links_get_their_button(before, after, edit tx)

    // Decisions
    a_hire_needs_an_offer(before, after, edit tx)
    stages_come_one_at_a_time(before, after, edit tx)
    decisions_need_every_skill_judged(before, after, edit tx)
    decisions_never_change(before, after, edit tx)
    decisions_have_true_records(before, after, edit tx)

    // Scorecards
    interviewers_only_add_their_own_scorecards(before, after, edit tx)
    nobody_marks_a_skill_twice(before, after, edit tx)

    // Requests
    only_the_manager_asks(before, after, edit tx)
    requests_stay_within_the_limits(before, after, edit tx)

    // Saying no
    nobody_says_no_for_another(before, after, edit tx)
    a_no_lasts_until_cleared(before, after, edit tx)
    whoever_stood_aside_stays_out(before, after, edit tx)

    // A function passes on its helpers' `proved require` lines only if it has one of its own. So
    // this is what makes each mutation prove the rules above.
    proved require true
  }

  // The rule on openings is also tested on all the saved rows when a new release starts.
  fn invariants(before: State, after: State, edit checks: saved_state.Checks) {
    new_offers_fit = after.candidates.all_changes(before.candidates, (_, was, now) => {
      candidate = now else return true
      is_new_offer = candidate.stage.takes_opening and was?.stage.takes_opening != true
      not is_new_offer or after.offers_fit(candidate.job_id)
    })

    openings_suffice = after.jobs.all_changes(before.jobs, (id, was, now) => {
      was is none or now?.details.openings == was?.details.openings or after.offers_fit(id)
    })

    kept_openings =
      checks.keeps_rule("offers never outnumber the openings", new_offers_fit and openings_suffice)
    proved require kept_openings
  }
}

fn State.offers_fit(self, job_id: Str) -> Bool {
  @jobs.get(job_id) is some(job) and @offers_for(job_id) <= job.details.openings
}

// ## Colleagues

fn interviewers_edit_only_themselves(before: State, after: State, edit tx: Tx) {
  holds = after.colleagues.all_changes(before.colleagues, (id, _, _) => id == tx.user_id)
    or tx.role >= Role.manager.rank
  tx.guard_rule("an interviewer changes nobody's entry but their own", holds)
}

fn nobody_takes_a_colleagues_name(before: State, after: State, edit tx: Tx) {
  holds = after.colleagues.all_changes(
    before.colleagues,
    (id, was, now) => after.has_own_name(id, was, now),
  )
  is_kept = tx.keeps_rule("nobody takes a current colleague's name", holds)
  proved require is_kept
}

// Two who were saved with one name before this was a rule can still change the rest of their
// entries.
fn State.has_own_name(self, id: Str, was: Colleague?, now: Colleague?) -> Bool {
  person = now else return true
  if person.has_left or (was is some(it) and not it.has_left and it.name == person.name) {
    return true
  }

  @colleagues.all().to_list().all(((other_id, other)) => {
    other_id == id or other.has_left or comparison_key(other.name) != comparison_key(person.name)
  })
}

// ## Jobs

fn only_its_manager_changes_a_job(before: State, after: State, edit tx: Tx) {
  holds = after.jobs.all_changes(before.jobs, (_, was, now) => may_change_job(tx, was, now))
  is_kept = tx.keeps_rule("only its manager opens or changes a job", holds)
  proved require is_kept
}

fn may_change_job(tx: Tx, was: Job?, now: Job?) -> Bool {
  job = now else return false
  is_handover = was is some(it) and it.details == job.details and it.is_closed == job.is_closed
  if is_handover and tx.role >= Role.admin.rank { return true }
  (was?.manager_id else job.manager_id) == tx.user_id and tx.role >= Role.manager.rank
}

fn managers_never_interview(before: State, after: State, edit tx: Tx) {
  holds = after.jobs.all_changes(before.jobs, (_, was, now) => keeps_managers_apart(was, now))
  is_kept = tx.keeps_rule("nobody interviews for a job that they've managed", holds)
  proved require is_kept
}

fn keeps_managers_apart(was: Job?, now: Job?) -> Bool {
  job = now else return true
  previous = was else return lists_no_manager(job)
  if job == (Job { ..previous, is_closed: job.is_closed }) { return true }
  lists_no_manager(job)
    and (previous.manager_id == job.manager_id or job.past_manager_ids.has(previous.manager_id))
    and previous.past_manager_ids.all(id => job.past_manager_ids.has(id))
}

// This doesn't ask `keeps_managers_out` or `has_judge`, which are what the code goes by.
fn lists_no_manager(job: Job) -> Bool {
  job.details.skills.all(skill => {
    skill.judge_ids.all(id => id != job.manager_id and not job.past_manager_ids.has(id))
  })
}

fn a_job_lists_nothing_twice(before: State, after: State, edit tx: Tx) {
  holds =
    after.jobs.all_new_values(before.jobs, job => job.details.skills, it => has_no_repeats(it))
  is_kept = tx.keeps_rule("a job lists nothing twice", holds)
  proved require is_kept
}

pub fn has_no_repeats(skills: [Skill]) -> Bool {
  for at, skill in skills {
    if skills[..at].any(it => it.id == skill.id or name_one_skill(it.name, skill.name)) {
      return false
    }
  }

  skills.all(skill => Set.of(skill.judge_ids).size == skill.judge_ids.size)
}

// The rules don't use `SkillKey`, which is what the code goes by.
fn name_one_skill(one: Str, other: Str) -> Bool { unicode.name_key(one) == unicode.name_key(other) }

// ## Candidates

fn only_its_manager_changes_a_candidate(before: State, after: State, edit tx: Tx) {
  holds = after.candidates.all_changes(
    before.candidates,
    (_, was, now) => before.may_change_candidate(tx.user_id, was, now),
  )
  is_kept =
    tx.keeps_rule("a candidate stays with one job, and only its manager changes them", holds)
  proved require is_kept
}

fn State.may_change_candidate(self, user_id: Str, was: Candidate?, now: Candidate?) -> Bool {
  job_id = was?.job_id else now?.job_id else ""
  (now?.job_id else job_id) == job_id and @jobs.get(job_id)?.manager_id == user_id
}

fn new_links_get_their_button(before: State, after: State, edit tx: Tx) {
  holds = after.candidates.all_new_values(
    before.candidates,
    candidate => candidate.profile.link,
    link => link.is_empty() or href_of(link) is not none,
  )
  is_kept = tx.keeps_rule("every new link gets its button", holds)
  proved require is_kept
}

// ## Decisions

fn a_hire_needs_an_offer(before: State, after: State, edit tx: Tx) {
  holds = after.candidates.all_changes(before.candidates, (_, was, now) => had_offer(was, now))
  is_kept = tx.keeps_rule("nobody is hired without an offer", holds)
  proved require is_kept
}

// This doesn't ask `can_become`, which is what the code goes by.
fn had_offer(was: Candidate?, now: Candidate?) -> Bool {
  now?.stage != :hired or was?.stage == :offered or was?.stage == :hired
}

fn stages_come_one_at_a_time(before: State, after: State, edit tx: Tx) {
  holds = after.candidates.all_changes(before.candidates, (_, was, now) => is_one_step(was, now))
  is_kept = tx.keeps_rule("a candidate moves one stage at a time", holds)
  proved require is_kept
}

fn is_one_step(was: Candidate?, now: Candidate?) -> Bool {
  from = was?.stage else :interviewing
  to = now?.stage else return from.is_out()  // Erasing an offer would free its opening unseen.
  from == to or from.can_become(to)
}

fn decisions_need_every_skill_judged(before: State, after: State, edit tx: Tx) {
  holds = after.candidates.all_changes(
    before.candidates,
    (id, was, now) => after.has_marks_for(id, was, now),
  )
  is_kept = tx.keeps_rule("no offer or decline while a skill lacks a qualified mark", holds)
  proved require is_kept
}

fn State.has_marks_for(self, id: Str, was: Candidate?, now: Candidate?) -> Bool {
  candidate = now else return true
  if candidate.stage is not :offered | :declined or was?.stage == candidate.stage { return true }
  @jobs.get(candidate.job_id) is some(job) and is_fully_judged(job, unsealed(@scorecards.get(id)))
}

// This doesn't use coverage.stet, or one mistake there would change both the code and its rule.
fn is_fully_judged(job: Job, filed: [Scorecard]) -> Bool {
  job.details.skills.all(skill => filed.any(card => {
    skill.judge_ids.has(card.author_id)
      and card.marks.any(mark => name_one_skill(mark.skill, skill.name))
  }))
}

fn decisions_never_change(before: State, after: State, edit tx: Tx) {
  holds = after.candidates.all_changes(before.candidates, (_, was, now) => keeps_history(was, now))
  is_kept = tx.keeps_rule("nobody changes a decision or its record", holds)
  proved require is_kept
}

fn keeps_history(was: Candidate?, now: Candidate?) -> Bool {
  (some(earlier), some(later)) = (was?.history, now?.history) else return true
  earlier.size <= later.size and later[..earlier.size] == earlier
}

fn decisions_have_true_records(before: State, after: State, edit tx: Tx) {
  holds = after.candidates.all_changes(
    before.candidates,
    (id, was, now) => after.is_recorded(id, was, now),
  )
  is_kept = tx.keeps_rule("each offer or decline has a true record", holds)
  proved require is_kept
}

// A move has to add its decision to the history, and each offer or decline that's added needs a
// record. The code makes it with `record_of` too, so that has claims of its own, which say what's
// true.
fn State.is_recorded(self, id: Str, was: Candidate?, now: Candidate?) -> Bool {
  candidate = now else return true
  known = was?.history.size else 0
  if candidate.history.size < known { return false }
  added = candidate.history[known..]
  if (added.last()?.stage else was?.stage else :interviewing) != candidate.stage { return false }

  added.all(decision => {
    if decision.stage is not :offered | :declined { return true }
    record = unsealed_record(decision) else return false
    job = @jobs.get(candidate.job_id) else return false
    record == decision_records.record_of(job.details.skills, unsealed(@scorecards.get(id)))
  })
}

// ## Scorecards

fn interviewers_only_add_their_own_scorecards(before: State, after: State, edit tx: Tx) {
  holds = after.scorecards.all_changes(before.scorecards, (id, was, now) => {
    if now is none { return not after.candidates.has(id) }  // They go with an erased candidate.
    before.may_file(id, tx.user_id) and adds_own_scorecard(tx.user_id, unsealed(was), unsealed(now))
  })

  is_kept = tx.keeps_rule("interviewers add their own scorecards, and nobody changes one", holds)
  proved require is_kept
}

fn State.may_file(self, candidate_id: Str, user_id: Str) -> Bool {
  candidate = @candidates.get(candidate_id) else return false
  candidate.stage is :interviewing
    and @jobs.get(candidate.job_id) is some(job)
    and job.details.has_judge(user_id)
}

fn adds_own_scorecard(user_id: Str, earlier: [Scorecard], filed: [Scorecard]) -> Bool {
  filed.size == earlier.size + 1
    and filed[..earlier.size] == earlier
    and filed[earlier.size].author_id == user_id
}

fn nobody_marks_a_skill_twice(before: State, after: State, edit tx: Tx) {
  holds = after.scorecards.all_changes(
    before.scorecards,
    (_, _, now) => marks_each_skill_once(tx.user_id, unsealed(now)),
  )
  tx.guard_rule("nobody marks a candidate's skill twice", holds)
}

fn marks_each_skill_once(user_id: Str, filed: [Scorecard]) -> Bool {
  own_marks = filed.filter(card => card.author_id == user_id).flat_map(card => card.marks)
  Set.of(own_marks.map(mark => unicode.name_key(mark.skill))).size == own_marks.size
}

// ## Requests

fn only_the_manager_asks(before: State, after: State, edit tx: Tx) {
  holds = after.requests.all_changes(before.requests, (key, was, now) => {
    asks_nothing_new(was, now)
      or (after.candidates.get(key.0) is some(it)
        and after.jobs.get(it.job_id)?.manager_id == tx.user_id)
  })

  is_kept = tx.keeps_rule("only a job's manager asks for an interview", holds)
  proved require is_kept
}

// A colleague's scorecard can take skills out of a request.
fn asks_nothing_new(was: Request?, now: Request?) -> Bool {
  request = now else return true
  earlier = was else return false
  request.due == earlier.due and adds_no_skill(earlier.skills, request)
}

fn adds_no_skill(earlier: [SkillName], request: Request) -> Bool {
  request.skills.all(name => earlier.any(it => name_one_skill(it, name)))
}

fn requests_stay_within_the_limits(before: State, after: State, edit tx: Tx) {
  holds =
    after.requests.all_changes(before.requests, (key, was, now) => after.fits_limits(key, was, now))
  is_kept = tx.keeps_rule("no request is made or enlarged beyond its job's limits", holds)
  proved require is_kept
}

fn State.fits_limits(self, key: (Text, Text), was: Request?, now: Request?) -> Bool {
  request = now else return true
  job_id = @job_id_of(key.0) else return true
  job = @jobs.get(job_id)?.details else return true
  is_too_long = job.skill_limit is some(most) and request.skills.size > most
  if is_too_long and not adds_no_skill(was?.skills else [], request) { return false }
  limit = job.request_limit else return true
  was is not none or @requests_held(job_id, key.1) <= limit
}

// ## Saying no

fn nobody_says_no_for_another(before: State, after: State, edit tx: Tx) {
  holds =
    after.opt_outs.all_changes(before.opt_outs, (key, _, now) => now is none or key.1 == tx.user_id)
  is_kept = tx.keeps_rule("nobody says no in another's name", holds)
  proved require is_kept
}

fn a_no_lasts_until_cleared(before: State, after: State, edit tx: Tx) {
  holds = after.opt_outs.all_changes(
    before.opt_outs,
    (key, was, now) => after.keeps_opt_out(key, was, now),
  )
  is_kept = tx.keeps_rule("a no lasts until it's cleared or its candidate is erased", holds)
  proved require is_kept
}

// A new request clears a turn-down, but nothing clears standing aside.
fn State.keeps_opt_out(self, key: (Text, Text), was: OptOut?, now: OptOut?) -> Bool {
  if was is none or not @candidates.has(key.0) { return true }
  if was?.kind == :stood_aside { now == was } else { now is not none or @requests.has(key) }
}

fn whoever_stood_aside_stays_out(before: State, after: State, edit tx: Tx) {
  // Each of these rows could bring the two together.
  holds = after.opt_outs.all_changes(before.opt_outs, (key, _, _) => after.stays_aside(key))
    and after.requests.all_changes(before.requests, (key, was, now) => {
      asks_nothing_new(was, now) or after.stays_aside(key)
    })
    and after.scorecards.all_changes(before.scorecards, (id, _, now) => {
      now is none or after.stays_aside((id, tx.user_id))
    })
    and after.jobs.all_changes(before.jobs, (id, was, now) => {
      (some(previous), some(job)) = (was, now) else return true
      previous.manager_id == job.manager_id or not after.has_stood_aside_in(id, job.manager_id)
    })

  is_kept =
    tx.keeps_rule("nobody is asked for, marks or manages someone they stood aside from", holds)
  proved require is_kept
}

fn State.stays_aside(self, key: (Text, Text)) -> Bool {
  if @opt_outs.get(key)?.kind != :stood_aside { return true }
  (candidate_id, person_id) = key
  not @requests.has(key)
    and unsealed(@scorecards.get(candidate_id)).all(card => card.author_id != person_id)
    and not (@job_id_of(candidate_id) is some(id) and @jobs.get(id)?.manager_id == person_id)
}
