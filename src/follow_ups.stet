// A manager's view of a candidate's interviews: who has been asked, and who should be.
import time
import server/backend { User }
import ../share/job_details { Skill, SkillName }
import ./access { Workloads }
import ./coverage
import ./panel { Interviewer }
import ./records { Job, Scorecard }
import ./state { State }

pub data Awaited { key person_id: Text, name: Text, skills: List<SkillName>, due: time.Date? }

pub data Panelist {
  key person_id: Text,
  name: Text,
  skills: List<SkillName>,
  workload: Int,
  has_seen_marks: Bool,
}

pub data Plan {
  awaited: List<Awaited>,
  suggested: List<Panelist>,   // for the open skills that nobody has been asked to test
  unstaffed: List<SkillName>,  // those of them that nobody is left to judge
  askable: List<Panelist>,     // everyone who could add a mark, with all that they could mark
}

// Gives none to anyone but the job's manager, and once interviews have ended.
export query plan(user: User, db: State, candidate_id: Text) -> Plan? {
  plan_for(db, user, candidate_id, access.workloads(db, user))
}

pub fn plan_for(db: State, user: User, candidate_id: Str, workloads: Workloads) -> Plan? {
  if not access.manages_candidate(db, user, candidate_id) { return none }
  (candidate, job) = access.managed_candidate(db, user, candidate_id)
  if candidate.stage is not :interviewing { return none }

  awaited = access.requests_for(db, user, candidate_id).map(((person_id, request)) => {
    Awaited { person_id, name: db.name_of(person_id), skills: request.skills, due: request.due }
  })

  make_plan(db, job, access.managed_scorecards(db, user, candidate_id), workloads, awaited)
}

fn make_plan(
  db: State,
  job: Job,
  filed: [Scorecard],
  workloads: Workloads,
  take awaited: List<Awaited>,
) -> Plan {
  everyone = job.details.judge_ids()
    .filter(id => db.is_available(id))
    .map(id => Interviewer { id, workload: workloads.get(id) else 0 })
  open = job.details.skills.filter(skill => needs_someone(skill, filed, awaited))
  assigned = panel.assign(open, filed, everyone)

  suggested = everyone.filter_map(it => panelist(db, filed, it, given_to(it.id, open, assigned)))
  askable = everyone.filter_map(it => panelist(db, filed, it, markable_by(it.id, job, filed)))
  Plan { awaited, suggested, unstaffed: given_to(none, open, assigned), askable }
}

fn needs_someone(skill: Skill, filed: [Scorecard], awaited: [Awaited]) -> Bool {
  is_awaited = awaited.any(it => it.skills.has(skill.name))
  not is_awaited and not coverage.tally_of(skill, filed).standing().is_settled
}

fn given_to(person_id: Text?, skills: [Skill], assigned: [Text?]) -> List<SkillName> {
  var names = List<SkillName>()
  for at, skill in skills {
    if assigned[at] == person_id { names.push(skill.name) }
  }

  names
}

fn markable_by(person_id: Str, job: Job, filed: [Scorecard]) -> List<SkillName> {
  job.details.skills.filter(it => panel.can_add_mark(it, filed, person_id)).map(it => it.name)
}

fn panelist(
  db: State,
  filed: [Scorecard],
  person: Interviewer,
  take skills: List<SkillName>,
) -> Panelist? {
  if skills.is_empty() { return none }
  Panelist {
    person_id: person.id,
    name: db.name_of(person.id),
    skills,
    workload: person.workload,
    has_seen_marks: records.has_filed(filed, person.id),
  }
}
