// Proves that an interviewer who hasn't filed learns nothing of a candidate's marks, or of what's
// drawn from them. Nothing calls this code, and main.stet imports it so that it's proved.
part privacy_lemmas

import server/backend { Tx, User }
import server/private_rows { Private }
import ../share/marks { Sheet }
import ../share/stage { Stage }
import ./access
import ./account
import ./board
import ./candidates
import ./decisions
import ./follow_ups
import ./opt_outs
import ./pass_rates
import ./records { Candidate, Decision, Job, OptOut, Request, Scorecard }
import ./results
import ./scorecards
import ./state { State }
import ./workload { Workloads }

// ## What's hidden
// None of this asks access.stet, or a mistake there would change the rule along with the code.

// Whether two states differ only in what's hidden from the user, for any number of candidates.
pub spec fn look_alike(one: State, other: State, user: User) -> Bool {
  identical(one.colleagues, other.colleagues)
    and identical(one.jobs, other.jobs)
    and (every id: Text { candidate_looks_alike(one, other, user, id) })
    and (every key: (Text, Text) { request_looks_alike(one, other, user, key) })
    and (every key: (Text, Text) { opt_out_looks_alike(one, other, user, key) })
}

spec fn candidate_looks_alike(one: State, other: State, user: User, id: Str) -> Bool {
  first = one.candidates.row(id) else return other.candidates.row(id) is none
  second = other.candidates.row(id) else return false
  has_same_marks = identical(one.scorecards.row(id), other.scorecards.row(id))
  if job_of(one, id)?.manager_id == user.id { return has_same_marks and identical(first, second) }

  // Nobody else sees the history, which has the reasons for decisions, and their records.
  if first.job_id != second.job_id or first.profile != second.profile { return false }
  if has_filed(one, user, id) or has_filed(other, user, id) {
    has_same_marks and first.stage == second.stage
  } else {
    (first.stage is :interviewing) == (second.stage is :interviewing)
  }
}

// A request is hidden from the job's other interviewers. To other managers, it's part of a
// workload.
spec fn request_looks_alike(one: State, other: State, user: User, key: (Text, Text)) -> Bool {
  (candidate_id, person_id) = key
  is_hidden = person_id != user.id and is_interviewer(one, user, candidate_id)
  is_hidden or identical(one.requests.row(key), other.requests.row(key))
}

// A turn-down or a standing aside is hidden from all but its author and the job's manager.
spec fn opt_out_looks_alike(one: State, other: State, user: User, key: (Text, Text)) -> Bool {
  is_hidden = key.1 != user.id and job_of(one, key.0)?.manager_id != user.id
  is_hidden or identical(one.opt_outs.row(key), other.opt_outs.row(key))
}

spec fn job_of(db: State, id: Str) -> Job? { db.jobs.row(try db.candidates.row(id)?.job_id) }

spec fn is_interviewer(db: State, user: User, id: Str) -> Bool {
  job = job_of(db, id) else return false
  job.manager_id != user.id and any skill in job.details.skills { skill.judge_ids.has(user.id) }
}

spec fn saved_scorecards(db: State, id: Str) -> [Scorecard] {
  row = db.scorecards.row(id) else return []
  row.read(private_rows.read_as(row.owner)) else []
}

spec fn has_filed(db: State, user: User, id: Str) -> Bool {
  any card in saved_scorecards(db, id) { card.author_id == user.id }
}

// ## None of that makes a difference

type Outcome<T, E> = replied(T) | refused(E)

fn outcome<T: Owned, E: Owned>(ask: fn() -> T fails E) -> Outcome<T, E> {
  :replied(ask() catch refusal { return :refused(refusal) })
}

// Whether a call gives the same reply, or the same refusal, in two states that look alike.
fn answers_alike<T: Owned, E: Owned>(
  one: State,
  other: State,
  user: User,
  ask: fn(State) -> T fails E,
) -> ProofOnly<Bool> {
  (first, second) = (outcome(() => ask(one)), outcome(() => ask(other)))
  proof_only(if look_alike(one, other, user) { identical(first, second) })
}

// There's one of these for each query that reads a candidate or a request.

pub fn sealed_in_results(one: State, other: State, user: User, id: Text) -> ProofOnly<Bool>
    fails nothing {
  claim result

  answers_alike(one, other, user, db => results.of(user, db, id))
}

pub fn sealed_in_profile(one: State, other: State, user: User, id: Text) -> ProofOnly<Bool>
    fails nothing {
  claim result

  answers_alike(one, other, user, db => candidates.one(user, db, id))
}

pub fn sealed_in_my_part(one: State, other: State, user: User, id: Text) -> ProofOnly<Bool>
    fails nothing {
  claim result

  answers_alike(one, other, user, db => scorecards.my_part(user, db, id))
}

pub fn sealed_in_opt_outs(one: State, other: State, user: User, id: Text) -> ProofOnly<Bool>
    fails nothing {
  claim result

  proof same_opt_outs(one, other, user, id)
  answers_alike(one, other, user, db => opt_outs.of(user, db, id))
}

pub fn sealed_in_account(one: State, other: State, user: User) -> ProofOnly<Bool> fails nothing {
  claim result

  proof same_own_requests(one, other, user)
  answers_alike(one, other, user, db => account.me(user, db))
}

pub fn sealed_in_plan(one: State, other: State, user: User, id: Text) -> ProofOnly<Bool>
    fails nothing {
  claim result

  proof same_workloads(one, other, user)
  workloads = Workloads.seen_by(one, user)
  proof same_plan(one, other, user, id, workloads)
  answers_alike(one, other, user, db => follow_ups.plan(user, db, id))
}

pub fn sealed_in_options(one: State, other: State, user: User, id: Text) -> ProofOnly<Bool>
    fails nothing {
  claim result

  proof same_offers(one, other, user, id)
  answers_alike(one, other, user, db => decisions.options(user, db, id))
}

pub fn sealed_in_cards(one: State, other: State, user: User, id: Text) -> ProofOnly<Bool>
    fails nothing {
  claim result

  proof same_workloads(one, other, user)
  workloads = Workloads.seen_by(one, user)
  proof same_cards(one, other, user, id, workloads)
  answers_alike(one, other, user, db => board.cards(user, db, id))
}

pub fn sealed_in_pipelines(one: State, other: State, user: User) -> ProofOnly<Bool> fails nothing {
  claim result

  proof same_workloads(one, other, user)
  (listed, workloads) = (access.jobs(one, user), Workloads.seen_by(one, user))
  proof same_pipelines(one, other, user, listed, workloads)
  answers_alike(one, other, user, db => board.pipelines(user, db))
}

pub fn sealed_in_pass_rates(one: State, other: State, user: User, id: Text) -> ProofOnly<Bool>
    fails nothing {
  claim result

  proof same_readable_scorecards(one, other, user, id)
  answers_alike(one, other, user, db => pass_rates.of(user, db, id))
}

// Whether a scorecard is taken, and why it's refused, don't depend on what's hidden either. The
// store saves nothing of a refused one, so it opens nothing.
pub fn sealed_in_filing(
  edit one: State,
  edit other: State,
  user: User,
  edit tx: Tx,
  id: Text,
  sheet: Sheet,
) -> ProofOnly<Bool> fails nothing {
  claim result

  spec looked_alike = look_alike(one, other, user)
  first = outcome(() => scorecards.file(user, edit one, edit tx, id, sheet))
  second = outcome(() => scorecards.file(user, edit other, edit tx, id, sheet))
  proof_only(if looked_alike { identical(first, second) })
}

// ## Those proofs aren't empty

// A candidate's marks, and all that's saved because of them. `request` and `opt_out` are one
// colleague's.
pub data Findings {
  filed: List<Scorecard>,
  stage: Stage,
  history: List<Decision>,
  colleague_id: Text,
  request: Request,
  opt_out: OptOut,
}

// They'd pass if no two states looked alike. But all of this can be replaced unseen.
pub fn any_findings_look_alike(
  edit db: State,
  user: User,
  id: Text,
  findings: Findings,
) -> ProofOnly<Bool> {
  claim result

  candidate = db.candidates.get(id) else return proof_only(true)
  spec is_secret = is_interviewer(db, user, id)
    and not has_filed(db, user, id)
    and findings.filed.all(card => card.author_id != user.id)
    and findings.colleague_id != user.id
    and (findings.stage is :interviewing) == (candidate.stage is :interviewing)

  db.scorecards.put(id, Private(id, findings.filed))
  db.candidates.put(id, Candidate { ..candidate, stage: findings.stage, history: findings.history })

  db.requests.put((id, findings.colleague_id), findings.request)
  db.opt_outs.put((id, findings.colleague_id), findings.opt_out)
  proof_only(if is_secret { look_alike(old db, db, user) })
}

// They'd also pass if the marks never opened. But filing shows them all, just as they're saved.
pub proof fn filing_opens_the_marks(db: State, user: User, id: Text) {
  claim if is_interviewer(db, user, id) and has_filed(db, user, id) {
    access.scorecards(db, user, id) is not none
  }

  claim if access.scorecards(db, user, id) is some(shown) { shown == saved_scorecards(db, id) }
}
