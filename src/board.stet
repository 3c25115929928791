// All of a job's candidates at a glance.
import time
import server/backend { User }
import ../share/job_details { SkillName }
import ../share/lane { Lane }
import ../share/stage { Stage }
import ../share/tally { Tally, skills_with }
import ./access { Applicant }
import ./coverage
import ./follow_ups { Plan }
import ./jobs { ShownJob }
import ./records { Job, Request, Scorecard }
import ./state { State }
import ./workload { Workloads }

pub data Card {
  key id: Text,
  name: Text,
  headline: Text,
  is_interviewing: Bool,
  stage: Stage?,          // none while it's sealed from the user
  tallies: List<Tally>?,  // likewise
  lane: Lane = :ended,
  due: time.Date? = none,    // of the next scorecard that the user is waiting for, or owes
  awaited: List<Text> = [],  // Only the manager gets these names, and the skills below.
  suggested: List<Text> = [],
  held_up: List<SkillName> = [],
  unstaffed: List<SkillName> = [],
  has_stood_aside: Bool = false,  // whether the user has
}

export query cards(user: User, db: State, job_id: Text) -> List<Card> {
  // A card and its candidate's page agree on which skills are held up, and which have nobody.
  claim if succeeds {
    every it in result {
      if follow_ups.plan(user, db, it.id) returns plan { it.agrees_with(plan) }
    }
  }

  cards_for(db, user, job_id, Workloads.seen_by(db, user))
}

// A job, with the candidates who are on the user's board for it.
pub data Pipeline { job: ShownJob, cards: List<Card> }

export query pipelines(user: User, db: State) -> List<Pipeline> {
  claim succeeds

  pipelines_for(db, user, access.jobs(db, user), Workloads.seen_by(db, user))
}

pub fn pipelines_for(
  db: State,
  user: User,
  listed: [(Text, Job)],
  workloads: Workloads,
) -> List<Pipeline> {
  // privacy.stet needs this to compare two replies a job at a time.
  claim if succeeds {
    result.size == listed.size and every at, it in listed {
      identical(known_pipeline(db, user, it.0, it.1, workloads), some(result[at]))
    }
  }

  listed.map(((id, job)) => pipeline(db, user, id, job, workloads))
}

// To a proof, this is none if the call panics, so a claim can say that it didn't.
fn known_pipeline(db: State, user: User, id: Str, job: Job, workloads: Workloads) -> Pipeline? {
  pipeline(db, user, id, job, workloads) catch _ { return none }
}

pub fn pipeline(db: State, user: User, id: Str, job: Job, workloads: Workloads) -> Pipeline {
  all: List<Card> = if job.is_closed { [] } else { cards_for(db, user, id, workloads) }
  Pipeline { job: jobs.shown(db, user, id, job), cards: all.filter(it => it.lane is not :ended) }
}

pub fn cards_for(db: State, user: User, job_id: Str, workloads: Workloads) -> List<Card> {
  claim if access.visible_job(db, user, job_id) fails refusal { fails refusal } else { succeeds }
  claim if succeeds {
    every it in result {
      if follow_ups.plan_for(db, user, it.id, workloads) returns plan { it.agrees_with(plan) }
    }
  }

  access.candidate_ids(db, user, job_id).map(id => card(db, user, id, workloads))
}

pub fn card(db: State, user: User, id: Str, workloads: Workloads) -> Card {
  // A manager is never told that a candidate is ready to decide on while a skill is untested.
  claim if succeeds and result.lane is :ready {
    result.tallies is some(all) and every it in all { it.passes + it.failures > 0 }
  }

  claim if succeeds and result.tallies is some(shown) { are_own_tallies(shown, db, user, id) }
  claim if succeeds and follow_ups.plan_for(db, user, id, workloads) returns plan {
    result.id == id and result.agrees_with(plan)
  }

  (candidate, job) = access.visible_candidate(db, user, id)
  common = Card(id, candidate, job, access.stage_of(db, user, id), access.scorecards(db, user, id))
  if access.manages(user, job) {
    for_manager(common, follow_ups.plan_for(db, user, id, workloads))
  } else {
    has_stood_aside = db.has_stood_aside(id, user.id)
    for_interviewer(Card { ..common, has_stood_aside }, access.own_request(db, user, id))
  }
}

spec fn Card.agrees_with(self, plan: Plan?) -> Bool {
  made = plan else return @held_up.is_empty() and @unstaffed.is_empty()
  @held_up == made.held_up and @unstaffed == made.unstaffed
}

// There's one for each of the job's skills, and it counts the candidate's own scorecards.
spec fn are_own_tallies(shown: [Tally], db: State, user: User, id: Str) -> Bool {
  candidate = db.candidates.row(id) else return false
  job = db.jobs.row(candidate.job_id) else return false
  filed = access.scorecards(db, user, id) else return false
  shown.size == job.details.skills.size
    and every at, skill in job.details.skills { shown[at] == coverage.tally_of(skill, filed) }
}

fn Card.new(
  id: Str,
  candidate: Applicant,
  job: Job,
  known_stage: Stage?,
  visible: List<Scorecard>?,
) -> Card {
  Card {
    id,
    name: candidate.profile.name,
    headline: candidate.profile.headline,
    is_interviewing: candidate.is_interviewing,
    stage: known_stage,
    tallies: visible.map(filed => coverage.tallies(job.details.skills, filed)),
  }
}

fn for_manager(take common: Card, interviews: Plan?) -> Card {
  if common.stage?.takes_opening == true { return Card { ..common, lane: :offer } }
  plan = interviews else return common
  Card {
    ..common,
    lane: lane_for(plan, common.tallies else []),
    due: plan.awaited.filter_map(it => it.due).min(),
    awaited: plan.awaited.map(it => it.name),
    suggested: plan.suggested.map(it => it.name),
    held_up: plan.held_up,
    unstaffed: plan.unstaffed,
  }
}

// A tie that nobody is left to break is the manager's to decide, but an untested skill can't be.
fn lane_for(plan: Plan, tallies: [Tally]) -> Lane {
  is_stuck = plan.unstaffed.any(name => skills_with(tallies, :untested).has(name))
  if is_stuck or not plan.suggested.is_empty() or not plan.held_up.is_empty() {
    return :needs_panel
  }

  if plan.awaited.is_empty() { :ready } else { :waiting }
}

fn for_interviewer(take common: Card, request: Request?) -> Card {
  if not common.is_interviewing { return common }
  if request is some(asked) { return Card { ..common, lane: :asked, due: asked.due } }
  Card { ..common, lane: if common.tallies is none { :unfiled } else { :filed } }
}
