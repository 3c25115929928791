// Who may see and do what. Queries and mutations get their rows from these functions, and don't
// test the user themselves.
import calls
import server/backend { User }
import server/private_rows
import ../share/profile { Profile }
import ../share/roles { Role }
import ../share/stage { Stage }
import ./records { Candidate, Decision, Job, OptOut, RecordedSkill, Request, Scorecard }
import ./state { State }

pub fn check_admin(rank: Int) {
  if rank < Role.admin.rank { fail calls.forbidden("Only an admin can do that.") }
}

pub fn check_manager(user: User) {
  if user.role < Role.manager.rank { fail calls.forbidden("Only a hiring manager can do that.") }
}

// ## Jobs

// Someone who is no longer a hiring manager loses their jobs at once, before they're handed over.
pub fn manages(user: User, job: Job) -> Bool {
  job.manager_id == user.id and user.role >= Role.manager.rank
}

fn may_see(user: User, job: Job) -> Bool { manages(user, job) or job.details.has_judge(user.id) }

// The rule on who sees a job and its candidates, without the code's helpers.
spec fn is_on_team(db: State, user: User, job_id: Str) -> Bool {
  job = db.jobs.row(job_id) else return false
  (job.manager_id == user.id and user.role >= Role.manager.rank)
    or any skill in job.details.skills { skill.judge_ids.has(user.id) }
}

// The jobs that the user manages or interviews for, with their ids, newest first.
pub fn jobs(db: State, user: User) -> List<(Text, Job)> {
  claim every (id, job) in result { db.jobs.row(id) == job and is_on_team(db, user, id) }

  db.jobs.all().reversed().to_list().filter(((_, job)) => may_see(user, job))
}

// A stranger gets the same answer whether or not the job exists.
pub fn visible_job(db: State, user: User, id: Str) -> Job {
  claim succeeds == is_on_team(db, user, id)

  if db.jobs.get(id) is some(job) and may_see(user, job) { return job }
  fail calls.not_found("There's no such job, or you aren't on its hiring team.")
}

pub fn managed_job(db: State, user: User, id: Str) -> Job {
  job = visible_job(db, user, id)
  check_manages(user, job)
  job
}

// An admin reaches every job to hand it over, but that gives them none of its candidates.
pub fn jobs_to_assign(db: State, user: User) -> List<(Text, Job)> {
  check_admin(user.role)
  db.jobs.all().reversed().to_list()
}

pub fn job_to_assign(db: State, user: User, id: Str) -> Job {
  check_admin(user.role)
  db.jobs.get(id) else fail calls.not_found("There's no such job.")
}

fn check_manages(user: User, job: Job) {
  if not manages(user, job) {
    fail calls.forbidden("Only this job's hiring manager can do that.")
  }
}

// ## Candidates

// The part of a candidate that their whole hiring team may see. It leaves out how their interviews
// ended, since an offer or a decline would hint at the marks.
pub data Applicant { job_id: Text, profile: Profile, is_interviewing: Bool }

// Oldest first.
pub fn candidate_ids(db: State, user: User, job_id: Str) -> List<Text> {
  claim if visible_job(db, user, job_id) fails refusal { fails refusal } else { succeeds }
  claim if succeeds {
    result.strictly_sorted((a, b) => a < b)
      and every id: Text { result.has(id) == (db.candidates.row(id)?.job_id == job_id) }
  }

  _ = visible_job(db, user, job_id)
  db.candidates.all_with_key(it => it.job, job_id).keys()
}

pub fn visible_candidate(db: State, user: User, id: Str) -> (Applicant, Job) {
  (candidate, job) = find_candidate(db, user, id)
  Candidate { job_id, profile, .. } = candidate
  (Applicant { job_id, profile, is_interviewing: candidate.stage is :interviewing }, job)
}

pub fn manages_candidate(db: State, user: User, id: Str) -> Bool {
  manages(user, find_candidate(db, user, id).1)
}

pub fn managed_candidate(db: State, user: User, id: Str) -> (Candidate, Job) {
  (candidate, job) = find_candidate(db, user, id)
  check_manages(user, job)
  (candidate, job)
}

pub fn candidate_to_judge(db: State, user: User, id: Str) -> (Applicant, Job) {
  (applicant, job) = visible_candidate(db, user, id)
  if not job.details.has_judge(user.id) {
    fail calls.forbidden("Only this job's interviewers can file a scorecard.")
  }

  if db.has_stood_aside(id, user.id) {
    fail calls.forbidden("You've stood aside from {applicant.profile.name}, so you can't file.")
  }

  (applicant, job)
}

pub fn candidate_to_stand_aside_from(db: State, user: User, id: Str) -> Applicant {
  (applicant, job) = visible_candidate(db, user, id)
  if job.manager_id == user.id {
    fail calls.forbidden("Only this job's interviewers can stand aside.")
  }

  applicant
}

fn find_candidate(db: State, user: User, id: Str) -> (Candidate, Job) {
  claim succeeds == (db.candidates.row(id) is some(it) and is_on_team(db, user, it.job_id))

  if db.candidates.get(id) is some(candidate)
      and db.jobs.get(candidate.job_id) is some(job)
      and may_see(user, job) {
    return (candidate, job)
  }

  fail calls.not_found("There's no such candidate, or you aren't on their hiring team.")
}

// ## Marks

// Returns a candidate's scorecards, or none while they're sealed from this user. It's the only way
// that an interviewer's query can read a mark.
pub fn scorecards(db: State, user: User, candidate_id: Str) -> List<Scorecard>? {
  job = try db.jobs.get(try db.candidates.get(candidate_id)?.job_id)
  filed: List<Scorecard> = if db.scorecards.get(candidate_id) is some(row) {
    row.read(private_rows.read_as(row.owner)) else []
  } else {
    []
  }

  has_filed = job.details.has_judge(user.id) and records.has_filed(filed, user.id)
  if manages(user, job) or has_filed { filed } else { none }
}

// For a candidate who came from `managed_candidate`.
pub fn managed_scorecards(db: State, user: User, candidate_id: Str) -> List<Scorecard> {
  scorecards(db, user, candidate_id) else panic("a job's manager sees all of its marks")
}

// A decision is drawn from the marks, so it's sealed for as long as they are.
pub fn stage_of(db: State, user: User, candidate_id: Str) -> Stage? {
  _ = try scorecards(db, user, candidate_id)
  db.candidates.get(candidate_id)?.stage
}

// A candidate's decisions, oldest first, each with its record. It's the only way to read one.
pub fn history(db: State, user: User, candidate_id: Str) -> List<(Decision, List<RecordedSkill>?)> {
  spec job = db.jobs.row(db.candidates.row(candidate_id)?.job_id else "")
  claim if succeeds {
    job?.manager_id == user.id and user.role >= Role.manager.rank
  }

  with_records(managed_candidate(db, user, candidate_id).0.history)
}

fn with_records(decisions: [Decision]) -> List<(Decision, List<RecordedSkill>?)> {
  decisions.map(past => (past, state.unsealed_record(past)))
}

// ## Requests
// Who else has been asked, and for what, would show which skills aren't settled.

pub fn own_request(db: State, user: User, candidate_id: Str) -> Request? {
  db.requests.get((candidate_id, user.id))
}

pub fn own_request_keys(db: State, user: User) -> List<(Text, Text)> {
  claim result.strictly_sorted((a, b) => a < b)
  claim every key: (Text, Text) {
    result.has(key) == (db.requests.row(key) is not none and key.1 == user.id)
  }

  db.requests.all_with_key(it => it.interviewer, user.id).keys()
}

// Each comes with its interviewer's id.
pub fn requests_for(db: State, user: User, candidate_id: Str) -> List<(Text, Request)> {
  claim succeeds == (managed_candidate(db, user, candidate_id) succeeds)
  claim if succeeds {
    result.strictly_sorted((a, b) => a.0 < b.0) and every it: (Text, Request) {
      result.has(it) == (db.requests.row((candidate_id, it.0)) == it.1)
    }
  }

  _ = managed_candidate(db, user, candidate_id)
  db.requests.all().under(candidate_id).to_list().map(((key, request)) => (key.1, request))
}

// The requests that the workloads on a manager's panels may count. This leaves out the jobs that
// they interview for, or they could tell who had been asked there by watching a panel of their own.
pub fn countable_requests(db: State, user: User) -> List<(Text, Text)> {
  claim result.strictly_sorted((a, b) => a < b)
  claim every key: (Text, Text) {
    result.has(key)
      == (user.role >= Role.manager.rank
        and db.requests.row(key) is not none
        and not interviews(db, user, key.0))
  }

  if user.role < Role.manager.rank { return [] }
  db.requests.all().keys().filter(key => not interviews(db, user, key.0))
}

pub fn interviews(db: State, user: User, candidate_id: Str) -> Bool {
  job_id = db.job_id_of(candidate_id) else return false
  db.jobs.read(job_id, job => job.details.has_judge(user.id)) == true
}

// ## Saying no
// A turn-down shows who was asked, and a reason may be personal.

pub fn own_opt_out(db: State, user: User, candidate_id: Str) -> OptOut? {
  db.opt_outs.get((candidate_id, user.id))
}

// Each comes with its interviewer's id.
pub fn opt_outs_for(db: State, user: User, candidate_id: Str) -> List<(Text, OptOut)> {
  claim succeeds == (managed_candidate(db, user, candidate_id) succeeds)
  claim if succeeds {
    result.strictly_sorted((a, b) => a.0 < b.0) and every it: (Text, OptOut) {
      result.has(it) == (db.opt_outs.row((candidate_id, it.0)) == it.1)
    }
  }

  _ = managed_candidate(db, user, candidate_id)
  db.opt_outs.all().under(candidate_id).to_list().map(((key, opt_out)) => (key.1, opt_out))
}
