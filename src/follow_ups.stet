// A manager's view of a candidate's interviews: who has been asked, and who should be.
import time
import server/backend { User }
import ../share/job_details { Skill, SkillName, max_skills }
import ./access { Workloads }
import ./coverage
import ./panel { Interviewer }
import ./records { Job, OptOut, Request, Scorecard }
import ./state { State }

pub data Awaited { key person_id: Text, name: Text, skills: List<SkillName>, due: time.Date? }

pub data Panelist {
  key person_id: Text,
  name: Text,
  skills: List<SkillName>,
  workload: Int,
  has_seen_marks: Bool,
}

pub data Plan {
  awaited: List<Awaited>,
  suggested: List<Panelist>,   // for the open skills that nobody has been asked to test
  held_up: List<SkillName>,    // those of them that would get someone if there were no limits
  unstaffed: List<SkillName>,  // those that nobody is left to judge
  askable: List<Panelist>,     // everyone who could add a mark that counts, with those skills
}

// Gives none to anyone but the job's manager, and once interviews have ended.
export query plan(user: User, db: State, candidate_id: Text) -> Plan? {
  claim if succeeds and result is some(made) { is_sound(made, db, user, candidate_id) }
  claim if access.managed_candidate(db, user, candidate_id) returns (candidate, _) {
    succeeds and (result is not none) == (candidate.stage is :interviewing)
  }

  plan_for(db, user, candidate_id, access.workloads(db, user))
}

pub fn plan_for(db: State, user: User, candidate_id: Str, workloads: Workloads) -> Plan? {
  claim if access.visible_candidate(db, user, candidate_id) fails refusal {
    fails refusal
  } else {
    succeeds
  }

  claim if succeeds and result is some(made) { is_sound(made, db, user, candidate_id) }

  if not access.manages_candidate(db, user, candidate_id) { return none }
  (candidate, job) = access.managed_candidate(db, user, candidate_id)
  if candidate.stage is not :interviewing { return none }

  awaited = with_names(db, access.requests_for(db, user, candidate_id))
  everyone = interviewers(db, candidate.job_id, job, workloads, awaited)
  said_no = access.opt_outs_for(db, user, candidate_id)
  make_plan(db, job, access.managed_scorecards(db, user, candidate_id), everyone, said_no, awaited)
}

fn interviewers(
  db: State,
  job_id: Text,
  job: Job,
  workloads: Workloads,
  awaited: [Awaited],
) -> List<Interviewer> {
  job.details.judge_ids().filter(id => db.is_available(id)).map(id => Interviewer {
    id,
    workload: workloads.in_all.get(id) else 0,
    room: room_left(
      job,
      workloads.by_job.get((job_id, id)) else 0,
      awaited.first_where(it => it.person_id == id)?.skills.size,
    ),
  })
}

// How many more of a candidate's skills someone can be asked for. They hold `held` of the job's
// requests, and `asked` is the number of skills in the one for this candidate, if they have one.
fn room_left(job: Job, held: Int, asked: Size?) -> Size {
  if asked is none and job.details.request_limit is some(most) and held >= most { return 0 }
  limit = job.details.skill_limit else return max_skills
  max(limit - (asked else 0), 0)  // The limit may have been lowered since they were asked.
}

fn with_names(db: State, asked: [(Text, Request)]) -> List<Awaited> {
  asked.map(((person_id, request)) => {
    Awaited { person_id, name: db.name_of(person_id), skills: request.skills, due: request.due }
  })
}

fn make_plan(
  db: State,
  job: Job,
  filed: [Scorecard],
  everyone: [Interviewer],
  said_no: [(Text, OptOut)],
  take awaited: List<Awaited>,
) -> Plan {
  claim result.awaited == old awaited
  claim leaves_no_gap(result, job, filed)
  claim suggests_only_the_able(result, db, job, filed)
  claim gives_up_only_when_stuck(result, db, job, filed)

  willing = everyone.filter(person => not said_no.any(it => it.0 == person.id))
  open = job.details.skills.filter(skill => needs_someone(skill, filed, awaited))
  staffable = open.filter(skill => has_anyone(skill, filed, willing))
  unstaffed = open.filter(skill => not has_anyone(skill, filed, willing)).map(skill => skill.name)
  assigned = panel.assign(staffable, filed, willing)

  suggested =
    everyone.filter_map(it => panelist(db, filed, it, given_to(it.id, staffable, assigned)))
  voters = job.details.skills.map(skill => (skill.name, coverage.voters(skill, filed)))
  askable = everyone
    .filter(person => not said_no.any(it => it.0 == person.id and it.1.kind is :stood_aside))
    .filter_map(it => panelist(db, filed, it, markable_by(it.id, voters)))
  Plan { awaited, suggested, held_up: given_to(none, staffable, assigned), unstaffed, askable }
}

fn has_anyone(skill: Skill, filed: [Scorecard], people: [Interviewer]) -> Bool {
  coverage.voters(skill, filed).any(id => people.any(it => it.id == id))
}

fn needs_someone(skill: Skill, filed: [Scorecard], awaited: [Awaited]) -> Bool {
  is_awaited = awaited.any(it => it.skills.has(skill.name))
  not is_awaited and not coverage.tally_of(skill, filed).standing().is_settled
}

fn given_to(person_id: Text?, skills: [Skill], assigned: [Text?]) -> List<SkillName> {
  require assigned.size == skills.size
  claim every at, skill in skills {
    if assigned[at] == person_id { result.has(skill.name) }
  }

  claim every name in result {
    any at, skill in skills { assigned[at] == person_id and skill.name == name }
  }

  var names = List<SkillName>()
  for at, skill in skills {
    if assigned[at] == person_id { names.push(skill.name) }
  }

  names
}

fn markable_by(person_id: Str, voters: [(SkillName, List<Text>)]) -> List<SkillName> {
  voters.filter_map(((name, ids)) => if ids.has(person_id) { name } else { none })
}

fn panelist(
  db: State,
  filed: [Scorecard],
  person: Interviewer,
  take skills: List<SkillName>,
) -> Panelist? {
  if skills.is_empty() { return none }
  Panelist {
    person_id: person.id,
    name: db.name_of(person.id),
    skills,
    workload: person.workload,
    has_seen_marks: records.has_filed(filed, person.id),
  }
}

// ## What a plan promises

// It goes by the candidate's own job, scorecards and requests.
spec fn is_sound(made: Plan, db: State, user: User, candidate_id: Str) -> Bool {
  candidate = db.candidates.row(candidate_id) else return false
  job = db.jobs.row(candidate.job_id) else return false
  filed = access.scorecards(db, user, candidate_id) else return false
  leaves_no_gap(made, job, filed)
    and suggests_only_the_able(made, db, job, filed)
    and gives_up_only_when_stuck(made, db, job, filed)
    and every it in made.awaited {
      db.requests.row((candidate_id, it.person_id))?.skills == it.skills
    }
}

// Every untested or disputed skill is awaited, suggested, held up by the limits, or reported as
// having nobody to judge it.
spec fn leaves_no_gap(made: Plan, job: Job, filed: [Scorecard]) -> Bool {
  every skill in job.details.skills {
    if is_open(skill, filed) {
      made.unstaffed.has(skill.name)
        or made.held_up.has(skill.name)
        or (any it in made.awaited { it.skills.has(skill.name) })
        or (any it in made.suggested { it.skills.has(skill.name) })
    }
  }
}

// Someone is suggested only for untested or disputed skills that they could judge now.
spec fn suggests_only_the_able(made: Plan, db: State, job: Job, filed: [Scorecard]) -> Bool {
  every person in made.suggested {
    every name in person.skills {
      any skill in job.details.skills {
        skill.name == name
          and is_open(skill, filed)
          and could_judge(db, person.person_id, skill, filed)
      }
    }
  }
}

// Otherwise a plan could leave no gap by saying that nobody can judge anything.
spec fn gives_up_only_when_stuck(made: Plan, db: State, job: Job, filed: [Scorecard]) -> Bool {
  every name in made.unstaffed {
    any skill in job.details.skills {
      skill.name == name
        and is_open(skill, filed)
        and every id in skill.judge_ids { not could_judge(db, id, skill, filed) }
    }
  }
}

// With no votes it's untested, and with a tie it's disputed.
spec fn is_open(skill: Skill, filed: [Scorecard]) -> Bool {
  coverage.votes(skill, filed, :passed) == coverage.votes(skill, filed, :failed)
}

spec fn could_judge(db: State, person_id: Str, skill: Skill, filed: [Scorecard]) -> Bool {
  db.colleagues.row(person_id) is some(it)
    and not it.is_away
    and not it.has_left
    and coverage.would_count(skill, filed, person_id)
}
