// Opening a job, and saying what it takes and who may judge that.
import calls { Edit }
import server/backend { Tx, User }
import ../share/job_details { JobDetails, SkillKey }
import ./access
import ./records { Colleague, Job }
import ./requests
import ./state { State }

pub data Judge { key id: Text, name: Text, is_away: Bool }

pub data ShownJob {
  key id: Text,
  details: JobDetails,
  judges: List<Judge>,
  manager: Text,
  past_managers: List<Text>,
  is_closed: Bool,
  is_mine: Bool,
}

pub fn shown(db: State, user: User, id: Str, job: Job) -> ShownJob {
  ShownJob {
    id,
    details: job.details,
    judges: job.details.judge_ids().filter_map(it => current_judge(db, it)),
    manager: db.name_of(job.manager_id),
    past_managers: past_manager_ids(job).map(it => db.name_of(it)),
    is_closed: job.is_closed,
    is_mine: access.manages(user, job),
  }
}

// Each is listed once, earliest first.
fn past_manager_ids(job: Job) -> List<Text> {
  // Handing a job over and back hides nobody who has had it.
  claim every id: Text {
    result.has(id) == (job.past_manager_ids.has(id) and id != job.manager_id)
  }

  var ids = List<Text>()
  for id in job.past_manager_ids {
    if id != job.manager_id and not ids.has(id) { ids.push(id) }
  }

  ids
}

fn current_judge(db: State, id: Str) -> Judge? {
  Colleague { name, is_away, has_left } = try db.colleagues.get(id)
  if has_left { none } else { Judge { id, name, is_away } }
}

export query one(user: User, db: State, id: Text) -> ShownJob {
  shown(db, user, id, access.visible_job(db, user, id))
}

export mutation open(user: User, edit db: State, edit tx: Tx, details: JobDetails) -> Text {
  access.check_manager(user)
  job = Job { details, manager_id: user.id }
  check_skills(db, job)
  id = tx.new_id()
  db.jobs.insert(id, job)
  id
}

export mutation update(
  user: User,
  edit db: State,
  id: Text,
  change: Edit<JobDetails>,
) -> JobDetails {
  var job = access.managed_job(db, user, id)
  job.details = change.over(job.details)
  check_skills(db, job)

  offers = db.offers_for(id)
  if job.details.openings < offers {
    fail calls.invalid("This job already has {offers} offers.", field: "openings")
  }

  db.jobs.put(id, job)
  requests.drop_outdated(edit db, id, job)
  job.details
}

fn check_skills(db: State, job: Job) {
  claim if state.has_no_repeats(job.details.skills) returns is_fine { is_fine or fails }

  skills = job.details.skills
  for at, skill in skills {
    key = SkillKey(skill.name)
    if skills[..at].any(earlier => key.matches(earlier.name)) {
      fail calls.invalid("That skill is already listed.", field: "skills[{at}].name")
    }

    if skills[..at].any(earlier => earlier.id == skill.id) {
      fail calls.invalid("Two skills have the same id.")
    }

    if Set.of(skill.judge_ids).size != skill.judge_ids.size {
      fail calls.invalid("An interviewer is listed twice for {skill.name}.")
    }
  }

  if job.details.judge_ids().any(id => not db.colleagues.has(id)) {
    fail calls.invalid("One of those interviewers has no account.")
  }

  if not job.keeps_managers_out() {
    fail calls.invalid("Whoever has managed a job has seen its marks, so can't interview for it.")
  }
}
