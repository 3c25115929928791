// Asking colleagues to interview a candidate. A request doesn't say why a skill needs testing, so
// a follow-up looks just like a first interview.
import calls
import time
import unicode
import server/backend { Tx, User }
import server/rules
import ../share/job_details { SkillKey, SkillName }
import ./access
import ./coverage
import ./records { Job, Request, Scorecard }
import ./request_mail
import ./state { database, State }

// One interviewer, and the skills that they're to test. `is_suggested` is false if the manager
// chose them by hand.
pub data Seat { key person_id: Text, skills: List<SkillName>, is_suggested: Bool = false }

// Asking someone who has already been asked adds to their skills.
export mutation ask(
  user: User,
  edit db: State,
  edit tx: Tx,
  candidate_id: Text,
  seats: List<Seat>,
  due: time.Date?,
) {
  (candidate, job) = access.managed_candidate(db, user, candidate_id)
  if candidate.stage is not :interviewing {
    fail calls.invalid("Interviews with {candidate.profile.name} have ended.")
  }

  // The manager's day may be up to twelve hours behind the server's.
  if due is some(day) and day < time.date(tx.now - 12h) {
    fail calls.invalid("That date has already passed.", field: "due")
  }

  filed = access.managed_scorecards(db, user, candidate_id)
  before = seats.map(seat => db.requests.get((candidate_id, seat.person_id)))
  for seat in seats {
    invariant asks_only(seats, old db, db, candidate_id)

    check_seat(db, job, filed, seat)
    clear_turn_down(edit db, candidate_id, seat)
    earlier = db.requests.get((candidate_id, seat.person_id))
    skills = countable_among(job, filed, seat.person_id, (earlier?.skills else []) + seat.skills)
    db.requests.put((candidate_id, seat.person_id), Request { skills, due: due else earlier?.due })
    if earlier?.skills != skills {
      request_mail.enqueue_new(edit tx, candidate_id, seat.person_id)
    }
  }

  // A refusal undoes all of the above, including the mail.
  for at, seat in seats {
    invariant every done in 0..at {
      key = (candidate_id, seats[done].person_id)
      is_in_limits(db, candidate.job_id, job, key, (old db).requests.row(key))
    }

    check_limits(db, candidate.job_id, job, (candidate_id, seat.person_id), before[at])
  }
}

spec fn asks_only(seats: [Seat], before: State, after: State, candidate_id: Str) -> Bool {
  every key: (Text, Text) {
    identical(after.requests.row(key), before.requests.row(key))
      or (key.0 == candidate_id and any seat in seats { seat.person_id == key.1 })
  }
}

export mutation cancel(user: User, edit db: State, candidate_id: Text, person_id: Text) {
  _ = access.managed_candidate(db, user, candidate_id)
  db.requests.remove((candidate_id, person_id))
}

// For when an interviewer ends their own request without filing. The job's manager is mailed.
pub fn pull_out(edit db: State, edit tx: Tx, key: (Text, Text)) {
  if not db.requests.has(key) { return }
  db.requests.remove(key)
  request_mail.enqueue_ended(edit tx, key.0)
}

// An earlier release may have saved requests for marks that wouldn't count, or to people who are
// away, so each start does this.
pub fn trim_saved() {
  database.change(rules.no_caller(), (db, _) => trim_all(edit db))
}

fn trim_all(edit db: State) {
  claim only_shortens(old db, db)

  for (job_id, job) in db.jobs.all().to_list() {
    invariant only_shortens(old db, db)

    drop_outdated(edit db, job_id, job)
  }

  for key in db.requests.all().keys() {
    if db.colleagues.get(key.1)?.is_away == true { db.requests.remove(key) }
  }
}

// After a job is edited, nobody stays asked for a skill that it has dropped, or where their mark
// would no longer count.
pub fn drop_outdated(edit db: State, job_id: Str, job: Job) {
  claim spares_other_jobs(old db, db, job_id)
  claim only_shortens(old db, db)

  for candidate_id in db.candidates.all_with_key(it => it.job, job_id).keys() {
    invariant spares_other_jobs(old db, db, job_id)
    invariant only_shortens(old db, db)

    trim(edit db, candidate_id, job)
  }
}

// Takes out of a candidate's requests each skill where the mark wouldn't count, and ends those that
// are left empty. The marks only matter to someone who has filed, so this tells nobody anything.
pub fn trim(edit db: State, candidate_id: Str, job: Job) {
  claim only_shortens(old db, db)
  claim spares_other_candidates(old db, db, candidate_id)

  asked = db.requests.all().under(candidate_id).to_list()
  if asked.is_empty() { return }

  filed = state.unsealed(db.scorecards.get(candidate_id))
  for (key, request) in asked {
    invariant only_shortens(old db, db)

    skills = countable_among(job, filed, key.1, request.skills)
    if skills.is_empty() {
      db.requests.remove(key)
    } else if skills != request.skills {
      db.requests.put(key, Request { ..request, skills })
    }
  }
}

spec fn only_shortens(before: State, after: State) -> Bool {
  every key: (Text, Text) {
    if after.requests.row(key) is some(now) {
      before.requests.row(key) is some(was)
        and was.due == now.due
        and are_among(now.skills, was.skills)
    }
  }
}

spec fn are_among(names: [SkillName], others: [SkillName]) -> Bool {
  every name in names {
    any other in others { unicode.name_key(other) == unicode.name_key(name) }
  }
}

spec fn spares_other_candidates(before: State, after: State, candidate_id: Str) -> Bool {
  every key: (Text, Text) {
    identical(after.requests.row(key), before.requests.row(key)) or key.0 == candidate_id
  }
}

spec fn spares_other_jobs(before: State, after: State, job_id: Str) -> Bool {
  every key: (Text, Text) {
    identical(after.requests.row(key), before.requests.row(key))
      or before.candidates.row(key.0)?.job_id == job_id
  }
}

// Those of `names` where the person's mark would count, in the job's order.
fn countable_among(
  job: Job,
  filed: [Scorecard],
  person_id: Str,
  names: [SkillName],
) -> List<SkillName> {
  claim are_among(result, names)

  job.details.skills
    .filter(
      skill => is_listed(skill.name, names)
        and coverage.weight_of(skill, filed, person_id) is :counted
    )
    .map(skill => skill.name)
}

fn is_listed(name: Str, names: [SkillName]) -> Bool {
  key = SkillKey(name)
  names.any(it => key.matches(it))
}

fn check_seat(db: State, job: Job, filed: [Scorecard], seat: Seat) {
  claim if succeeds {
    every name in seat.skills {
      any skill in job.details.skills {
        unicode.name_key(skill.name) == unicode.name_key(name)
          and coverage.would_count(skill, filed, seat.person_id)
      }
    }
  }

  if not job.details.has_judge(seat.person_id) {
    fail calls.invalid("Choose one of this job's interviewers.")
  }

  person = db.name_of(seat.person_id)
  if not db.is_available(seat.person_id) { fail calls.invalid("{person} isn't available.") }
  if seat.skills.is_empty() { fail calls.invalid("Choose at least one skill to test.") }
  for name in seat.skills {
    key = SkillKey(name)
    skill = job.details.skills.first_where(it => key.matches(it.name))
      else fail calls.invalid("{name} is no longer one of this job's skills.")
    if not skill.judge_ids.has(seat.person_id) {
      fail calls.invalid("{person} isn't qualified to judge {name}.")
    }

    if records.has_marked(filed, seat.person_id, skill) {
      fail calls.invalid("{person} has already marked {name}.")
    }

    if coverage.weight_of(skill, filed, seat.person_id) is :echo {
      fail calls.invalid("{person} can see a qualified mark for {name}, so theirs wouldn't count.")
    }
  }
}

// Only asking by hand clears one. A panel on a stale screen may have someone who has said no since.
fn clear_turn_down(edit db: State, candidate_id: Str, seat: Seat) {
  if not db.opt_outs.has((candidate_id, seat.person_id)) { return }
  person = db.name_of(seat.person_id)
  if db.has_stood_aside(candidate_id, seat.person_id) {
    fail calls.invalid("{person} has stood aside from this candidate.")
  }

  if seat.is_suggested {
    fail calls.invalid("{person} has turned this interview down.")
  }

  db.opt_outs.remove((candidate_id, seat.person_id))
}

// `db` already has the new request. One that was made under higher limits can stay as it is, and
// get a new due date.
fn check_limits(db: State, job_id: Str, job: Job, key: (Text, Text), earlier: Request?) {
  claim succeeds == is_in_limits(db, job_id, job, key, earlier)

  (person, skills) = (db.name_of(key.1), db.requests.get(key)?.skills else [])
  adds_a_skill = skills.any(name => earlier?.skills.has(name) != true)
  if adds_a_skill and job.details.skill_limit is some(limit) and skills.size > limit {
    most = limit.with_noun("skill", "skills")
    fail calls.invalid("That would take {person} over this job's limit of {most} in one request.")
  }

  if earlier is none
      and job.details.request_limit is some(limit)
      and db.requests_held(job_id, key.1) > limit {
    most = limit.with_noun("open request", "open requests")
    fail calls.invalid("That would take {person} over this job's limit of {most}.")
  }
}

spec fn is_in_limits(
  db: State,
  job_id: Str,
  job: Job,
  key: (Text, Text),
  earlier: Request?,
) -> Bool {
  (if job.details.skill_limit is some(most) and db.requests.row(key) is some(now) {
    now.skills.size <= most
      or (earlier is some(was) and every name in now.skills { was.skills.has(name) })
  })
    and if earlier is none and job.details.request_limit is some(most) {
      db.held_in_rows(job_id, key.1) <= most
    }
}
