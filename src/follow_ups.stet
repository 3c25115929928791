// A manager's view of a candidate's interviews: who has been asked, and who should be.
part plan_promises

import time
import server/backend { User }
import ../share/job_details { Skill, SkillName, max_skills }
import ./access
import ./coverage { would_count }
import ./panel { AvailableJudge }
import ./records { Job, OptOutKind, Request, Scorecard }
import ./sharing { load }
import ./state { State }
import ./workload { Workloads }

pub data Awaited { key person_id: Text, name: Text, skills: List<SkillName>, due: time.Date? }

// A colleague who could be asked, and for what.
pub data ShownSeat {
  key person_id: Text,
  name: Text,
  skills: List<SkillName>,
  workload: Int,
  has_seen_marks: Bool,
}

pub data Plan {
  awaited: List<Awaited>,
  suggested: List<ShownSeat>,  // for the open skills that nobody has been asked to test
  held_up: List<SkillName>,    // those of them that would get someone if there were no limits
  unstaffed: List<SkillName>,  // those that nobody is left to judge
  askable: List<ShownSeat>,    // everyone who could add a mark that counts, with those skills
}

// Gives none to anyone but the job's manager, and once interviews have ended.
export query plan(user: User, db: State, candidate_id: Text) -> Plan? {
  claim if succeeds and result is some(made) { is_sound(made, db, user, candidate_id) }
  claim if access.managed_candidate(db, user, candidate_id) returns (candidate, _) {
    succeeds and (result is not none) == (candidate.stage is :interviewing)
  }

  // rules.stet keeps a manager from interviewing for their own job.
  claim if succeeds and result is some(made) and not access.interviews(db, user, candidate_id) {
    obeys_limits(made, db, user, candidate_id)
  }

  plan_for(db, user, candidate_id, Workloads.seen_by(db, user))
}

pub fn plan_for(db: State, user: User, candidate_id: Str, workloads: Workloads) -> Plan? {
  claim if access.visible_candidate(db, user, candidate_id) fails refusal {
    fails refusal
  } else {
    succeeds
  }

  claim if succeeds and result is some(made) { is_sound(made, db, user, candidate_id) }
  claim if succeeds
      and result is some(made)
      and db.candidates.row(candidate_id) is some(it)
      and workloads.are_true_of(db, it.job_id) {
    obeys_limits(made, db, user, candidate_id)
  }

  if not access.manages_candidate(db, user, candidate_id) { return none }
  (candidate, job) = access.managed_candidate(db, user, candidate_id)
  if candidate.stage is not :interviewing { return none }

  awaited = awaited_for(db, user, candidate_id)
  everyone = available_judges(db, candidate.job_id, job, workloads, awaited)
  said_no = who_said_no(db, user, candidate_id)
  filed = access.managed_scorecards(db, user, candidate_id)
  willing = willing_among(everyone, said_no)

  // `make_plan` needs to know who these people are, and that their room follows from the limits.
  prove are_the_willing(willing, db, candidate_id, job)
  prove if workloads.are_true_of(db, candidate.job_id) { have_true_room(willing, db, candidate_id) }

  askable = askable_among(db, job, filed, everyone, said_no)
  make_plan(db, candidate_id, job, filed, willing, awaited, askable)
}

fn available_judges(
  db: State,
  job_id: Text,
  job: Job,
  workloads: Workloads,
  awaited: [Awaited],
) -> List<AvailableJudge> {
  claim are_distinct(result)
  claim every skill in job.details.skills {
    every id in skill.judge_ids {
      not db.is_available(id) or any it in result { it.id == id }
    }
  }

  claim every it in result {
    db.is_available(it.id)
      and it.room
        == room_left(job, workloads.by_job.get((job_id, it.id)) else 0, size_asked(awaited, it.id))
  }

  job.details.judge_ids().filter(id => db.is_available(id)).map(id => AvailableJudge {
    id,
    workload: workloads.in_all.get(id) else 0,
    room: room_left(job, workloads.by_job.get((job_id, id)) else 0, size_asked(awaited, id)),
  })
}

fn size_asked(awaited: [Awaited], person_id: Str) -> Size? {
  awaited.first_where(it => it.person_id == person_id)?.skills.size
}

// How many more of a candidate's skills someone can be asked for. They hold `held` of the job's
// requests, and `asked` is the number of skills in the one for this candidate, if they have one.
fn room_left(job: Job, held: Int, asked: Size?) -> Size {
  if asked is none and job.details.request_limit is some(most) and held >= most { return 0 }
  limit = job.details.skill_limit else return max_skills
  max(limit - (asked else 0), 0)  // The limit may have been lowered since they were asked.
}

fn awaited_for(db: State, user: User, candidate_id: Str) -> List<Awaited> {
  claim if succeeds {
    every it in result {
      db.requests.row((candidate_id, it.person_id))?.skills == it.skills
    }
  }

  claim if succeeds {
    every id: Text {
      size_asked(result, id) == db.requests.row((candidate_id, id))?.skills.size
    }
  }

  asked = access.requests_for(db, user, candidate_id)
  prove every id: Text {
    if db.requests.row((candidate_id, id)) is some(it) { asked.has((id, it)) }
  }

  with_names(db, asked)
}

fn who_said_no(db: State, user: User, candidate_id: Str) -> Map<Text, OptOutKind> {
  claim if succeeds {
    every id: Text {
      result.has(id) == (db.opt_outs.row((candidate_id, id)) is not none)
    }
  }

  saved = access.opt_outs_for(db, user, candidate_id)
  prove every id: Text {
    if db.opt_outs.row((candidate_id, id)) is some(it) { saved.has((id, it)) }
  }

  Map.of(saved, it => (it.0, it.1.kind))
}

fn with_names(db: State, asked: [(Text, Request)]) -> List<Awaited> {
  asked.map(((person_id, request)) => {
    Awaited { person_id, name: db.name_of(person_id), skills: request.skills, due: request.due }
  })
}

fn willing_among(
  everyone: [AvailableJudge],
  said_no: Map<Text, OptOutKind>,
) -> List<AvailableJudge> {
  claim if are_distinct(everyone) { are_distinct(result) }

  everyone.filter(person => not said_no.has(person.id))
}

// Someone who has turned the candidate down can still be asked by hand.
fn askable_among(
  db: State,
  job: Job,
  filed: [Scorecard],
  everyone: [AvailableJudge],
  said_no: Map<Text, OptOutKind>,
) -> List<ShownSeat> {
  voters = job.details.skills.map(skill => (skill.name, coverage.voters(skill, filed)))
  everyone
    .filter(person => said_no.get(person.id) != :stood_aside)
    .filter_map(it => seat_for(db, filed, it, markable_by(it.id, voters)))
}

// Staffs the skills that are open and that nobody has been asked for.
fn make_plan(
  db: State,
  candidate_id: Str,
  job: Job,
  filed: [Scorecard],
  willing: [AvailableJudge],
  take awaited: List<Awaited>,
  take askable: List<ShownSeat>,
) -> Plan {
  proved require are_distinct(willing) and are_the_willing(willing, db, candidate_id, job)
  claim result.awaited == old awaited
  claim leaves_no_gap(result, job, filed)
  claim suggests_only_the_able(result, db, candidate_id, job, filed)
  claim gives_up_only_when_stuck(result.unstaffed, db, candidate_id, job, filed)
  claim if have_true_room(willing, db, candidate_id) {
    can_be_asked(result.suggested, db, candidate_id)
  }

  claim if have_true_room(willing, db, candidate_id) {
    holds_up_only_when_full(result, db, candidate_id, job, filed)
  }

  open = job.details.skills.filter(skill => needs_someone(skill, filed, awaited))
  staffable = open.filter(skill => has_anyone(skill, filed, willing))
  unstaffed = open.filter(skill => not has_anyone(skill, filed, willing)).map(skill => skill.name)
  assigned = panel.assign(staffable, filed, willing)
  suggested = seated(db, filed, willing, staffable, assigned)
  held_up = given_to(none, staffable, assigned)

  // The rest is for the claims. There's no gap, since each open skill is unstaffed or staffable,
  // and each staffable one is held up or has a seat.
  prove every skill in open { staffable.has(skill) or unstaffed.has(skill.name) }
  prove every at, skill in staffable {
    assigned[at] is none or any it in suggested { it.skills.has(skill.name) }
  }

  // It gives up only when stuck, since `willing` has everyone who could judge an open skill.
  prove every skill in open {
    job.details.skills.has(skill)
      and is_open(skill, filed)
      and has_anyone(skill, filed, willing) == has_a_judge(db, candidate_id, skill, filed)
  }

  prove gives_up_only_when_stuck(unstaffed, db, candidate_id, job, filed)

  // It suggests only the able, since a staffable skill is open, and goes to one who could judge it.
  prove every skill in staffable {
    job.details.skills.has(skill)
      and is_open(skill, filed)
      and has_a_judge(db, candidate_id, skill, filed)
  }

  prove every at, skill in staffable {
    if assigned[at] is some(id) { could_judge(db, candidate_id, id, skill, filed) }
  }

  // It holds a skill up only when its judges are full. With a skill left over, nobody can have
  // `max_skills`, which stands for no limit. So whoever has no room left has met a real limit.
  prove every it in willing { not assigned.has(none) or load(assigned, it.id) < max_skills }
  prove every it in willing {
    if have_true_room(willing, db, candidate_id)
        and assigned.has(none)
        and load(assigned, it.id) >= it.room {
      is_left_full(suggested, db, candidate_id, it.id)
    }
  }

  prove every at, skill in staffable {
    if have_true_room(willing, db, candidate_id) and assigned[at] is none {
      has_only_full_judges(suggested, db, candidate_id, skill, filed)
    }
  }

  Plan { awaited, suggested, held_up, unstaffed, askable }
}

// Those who have been given a skill.
fn seated(
  db: State,
  filed: [Scorecard],
  people: [AvailableJudge],
  skills: [Skill],
  assigned: [Text?],
) -> List<ShownSeat> {
  require assigned.size == skills.size
  claim if are_distinct(people) { names_each_once(result) }
  claim every it in people {
    every at, skill in skills {
      if assigned[at] == it.id {
        any person in result { person.person_id == it.id and person.skills.has(skill.name) }
      }
    }
  }

  claim every person in result {
    (any it in people { it.id == person.person_id })
      and 0 < person.skills.size
      and person.skills.size == load(assigned, person.person_id)
      and every name in person.skills {
        any at, skill in skills { assigned[at] == person.person_id and skill.name == name }
      }
  }

  people.filter_map(it => seat_for(db, filed, it, given_to(it.id, skills, assigned)))
}

fn has_anyone(skill: Skill, filed: [Scorecard], people: [AvailableJudge]) -> Bool {
  claim result == any it in people { would_count(skill, filed, it.id) }

  coverage.voters(skill, filed).any(id => people.any(it => it.id == id))
}

fn needs_someone(skill: Skill, filed: [Scorecard], awaited: [Awaited]) -> Bool {
  claim result == (is_open(skill, filed) and not any it in awaited { it.skills.has(skill.name) })

  is_awaited = awaited.any(it => it.skills.has(skill.name))
  not is_awaited and not coverage.tally_of(skill, filed).standing().is_settled
}

fn given_to(person_id: Text?, skills: [Skill], assigned: [Text?]) -> List<SkillName> {
  require assigned.size == skills.size
  claim result.size == assigned.count(it => it == person_id)
  claim every at, skill in skills {
    if assigned[at] == person_id { result.has(skill.name) }
  }

  claim every name in result {
    any at, skill in skills { assigned[at] == person_id and skill.name == name }
  }

  var names = List<SkillName>()
  for at, skill in skills {
    if assigned[at] == person_id { names.push(skill.name) }
  }

  names
}

fn markable_by(person_id: Str, voters: [(SkillName, List<Text>)]) -> List<SkillName> {
  voters.filter_map(((name, ids)) => if ids.has(person_id) { name } else { none })
}

fn seat_for(
  db: State,
  filed: [Scorecard],
  person: AvailableJudge,
  take skills: List<SkillName>,
) -> ShownSeat? {
  if skills.is_empty() { return none }
  ShownSeat {
    person_id: person.id,
    name: db.name_of(person.id),
    skills,
    workload: person.workload,
    has_seen_marks: records.has_filed(filed, person.id),
  }
}
