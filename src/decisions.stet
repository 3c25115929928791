// Offers, declines, and the other ways that a candidate moves on.
import calls { Seen }
import server/backend { Tx, User }
import server/private_rows { Private }
import ../share/job_details { Note }
import ../share/marks { Verdict }
import ../share/stage { Stage }
import ../share/tally { Tally, skills_with }
import ./access
import ./coverage
import ./decision_records { Difference }
import ./records { Candidate, Decision, Job, RecordedSkill }
import ./state { State }

// What a manager saw when they decided. If any of it has changed since, they're asked to look
// again. `revision` notices a candidate who has been moved and then moved back.
pub data Basis { key candidate_id: Text, stage: Stage, revision: Int, tallies: List<Tally> }

// A stage that can come next, and why it can't yet, if it can't.
pub data Choice { key stage: Stage, obstacle: Text? }

pub data PastMark { author: Text, verdict: Verdict, is_counted: Bool }
pub data PastSkill { tally: Tally, marks: List<PastMark> }
pub data PastDecision { stage: Stage, by: Text, at: Moment, reason: Text, record: List<PastSkill>? }

pub data Options {
  basis: Basis,
  openings_left: Int,
  choices: List<Choice>,
  history: List<PastDecision>,
  since_offer: List<Difference>,
}

// Gives none to anyone but the job's manager.
export query options(user: User, db: State, candidate_id: Text) -> Options? {
  if not access.manages_candidate(db, user, candidate_id) { return none }
  (candidate, job) = access.managed_candidate(db, user, candidate_id)
  basis = basis_for(db, user, candidate_id, candidate, job)
  openings_left = job.details.openings - db.offers_for(candidate.job_id)
  history = access.history(db, user, candidate_id)
  Options {
    basis,
    openings_left,
    choices: Stage.all
      .filter(next => candidate.stage.can_become(next))
      .map(next => Choice { stage: next, obstacle: obstacle(job, basis, next, openings_left) }),
    history: shown_history(db, history),
    since_offer: since_offer(basis, history),
  }
}

fn since_offer(basis: Basis, history: [(Decision, List<RecordedSkill>?)]) -> List<Difference> {
  if not basis.stage.takes_opening { return [] }
  (_, record) = history.last_where(it => it.0.stage is :offered) else return []
  skills = record else return []
  decision_records.differences(skills.map(it => it.tally), basis.tallies)
}

// Newest first.
fn shown_history(db: State, history: [(Decision, List<RecordedSkill>?)]) -> List<PastDecision> {
  history.reversed().map(((past, record)) => PastDecision {
    stage: past.stage,
    by: db.name_of(past.manager_id),
    at: past.at,
    reason: past.reason,
    record: record.map(skills => skills.map(it => past_skill(db, it))),
  })
}

fn past_skill(db: State, recorded: RecordedSkill) -> PastSkill {
  PastSkill {
    tally: recorded.tally,
    marks: recorded.marks.map(it => PastMark {
      author: db.name_of(it.author_id),
      verdict: it.verdict,
      is_counted: it.is_counted,
    }),
  }
}

export mutation decide(
  user: User,
  edit db: State,
  edit tx: Tx,
  seen: Seen<Basis>,
  next: Stage,
  reason: Note,
) {
  id = seen.value.candidate_id
  (candidate, job) = access.managed_candidate(db, user, id)
  basis = basis_for(db, user, id, candidate, job)
  seen.check_unchanged(basis)

  openings_left = job.details.openings - db.offers_for(candidate.job_id)
  if obstacle(job, basis, next, openings_left) is some(why) { fail calls.invalid(why) }

  var decision = Decision { stage: next, manager_id: user.id, at: tx.now, reason }
  if next.needs_marks {
    filed = access.managed_scorecards(db, user, id)
    decision.record = Private(id, decision_records.record_of(job.details.skills, filed))
  }

  db.record_decision(id, candidate, decision)
}

fn basis_for(db: State, user: User, id: Str, candidate: Candidate, job: Job) -> Basis {
  filed = access.managed_scorecards(db, user, id)
  Basis {
    candidate_id: id,
    stage: candidate.stage,
    revision: candidate.history.size,
    tallies: coverage.tallies(job.details.skills, filed),
  }
}

fn obstacle(job: Job, basis: Basis, next: Stage, openings_left: Int) -> Text? {
  // The rules would all hold if every offer were refused, so this says exactly when one isn't.
  claim if basis.stage is :interviewing and next is :offered {
    (result is none)
      == (openings_left > 0 and every it in basis.tallies { it.passes + it.failures > 0 })
  }

  if not basis.stage.can_become(next) {
    return "A candidate can't go from “{basis.stage.label}” to “{next.label}”."
  }

  if next.needs_marks and basis.tallies.any(it => it.standing() is :untested) {
    return "A qualified mark is still needed for: {skills_with(basis.tallies, :untested).join(", ")}."
  }

  if next is :interviewing and job.is_closed {
    return "The job is closed, so interviews can't be reopened."
  }

  if next is :offered and openings_left <= 0 {
    return "Every opening already has an offer. Add an opening, or take an offer back."
  }

  none
}
