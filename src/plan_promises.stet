// What a manager's plan promises. The claims in follow_ups.stet are in these terms.
part of follow_ups

// It goes by the candidate's own job, scorecards and requests.
spec fn is_sound(made: Plan, db: State, user: User, candidate_id: Str) -> Bool {
  candidate = db.candidates.row(candidate_id) else return false
  job = db.jobs.row(candidate.job_id) else return false
  filed = access.scorecards(db, user, candidate_id) else return false
  leaves_no_gap(made, job, filed)
    and suggests_only_the_able(made, db, candidate_id, job, filed)
    and gives_up_only_when_stuck(made.unstaffed, db, candidate_id, job, filed)
    and every it in made.awaited {
      db.requests.row((candidate_id, it.person_id))?.skills == it.skills
    }
}

// Every untested or disputed skill is awaited, suggested, held up by the limits, or reported as
// having nobody to judge it.
spec fn leaves_no_gap(made: Plan, job: Job, filed: [Scorecard]) -> Bool {
  opaque

  every skill in job.details.skills {
    if is_open(skill, filed) {
      made.unstaffed.has(skill.name)
        or made.held_up.has(skill.name)
        or (any it in made.awaited { it.skills.has(skill.name) })
        or (any it in made.suggested { it.skills.has(skill.name) })
    }
  }
}

// Someone is suggested only for untested or disputed skills that they could judge now.
spec fn suggests_only_the_able(
  made: Plan,
  db: State,
  candidate_id: Str,
  job: Job,
  filed: [Scorecard],
) -> Bool {
  opaque

  every person in made.suggested {
    every name in person.skills {
      any skill in job.details.skills {
        skill.name == name
          and is_open(skill, filed)
          and could_judge(db, candidate_id, person.person_id, skill, filed)
      }
    }
  }
}

// Otherwise a plan could leave no gap by saying that nobody can judge anything.
spec fn gives_up_only_when_stuck(
  unstaffed: [SkillName],
  db: State,
  candidate_id: Str,
  job: Job,
  filed: [Scorecard],
) -> Bool {
  opaque

  every name in unstaffed {
    any skill in job.details.skills {
      skill.name == name
        and is_open(skill, filed)
        and not has_a_judge(db, candidate_id, skill, filed)
    }
  }
}

// With no votes it's untested, and with a tie it's disputed.
spec fn is_open(skill: Skill, filed: [Scorecard]) -> Bool {
  opaque

  coverage.votes(skill, filed, :passed) == coverage.votes(skill, filed, :failed)
}

spec fn has_a_judge(db: State, candidate_id: Str, skill: Skill, filed: [Scorecard]) -> Bool {
  opaque

  any id in skill.judge_ids { could_judge(db, candidate_id, id, skill, filed) }
}

spec fn could_judge(
  db: State,
  candidate_id: Str,
  id: Str,
  skill: Skill,
  filed: [Scorecard],
) -> Bool {
  is_willing(db, candidate_id, id) and would_count(skill, filed, id)
}

// They're here, and have neither turned the candidate down nor stood aside.
spec fn is_willing(db: State, candidate_id: Str, person_id: Str) -> Bool {
  db.colleagues.row(person_id) is some(it)
    and not it.is_away
    and not it.has_left
    and db.opt_outs.row((candidate_id, person_id)) is none
}

// ## What it promises about a job's limits

spec fn obeys_limits(made: Plan, db: State, user: User, candidate_id: Str) -> Bool {
  candidate = db.candidates.row(candidate_id) else return false
  job = db.jobs.row(candidate.job_id) else return false
  filed = access.scorecards(db, user, candidate_id) else return false
  can_be_asked(made.suggested, db, candidate_id)
    and holds_up_only_when_full(made, db, candidate_id, job, filed)
}

spec fn can_be_asked(suggested: [ShownSeat], db: State, candidate_id: Str) -> Bool {
  names_each_once(suggested)
    and every it in suggested { may_take(db, candidate_id, it.person_id, it.skills.size) }
}

spec fn names_each_once(people: [ShownSeat]) -> Bool {
  every at, person in people {
    every earlier in 0..at { people[earlier].person_id != person.person_id }
  }
}

// A skill is held up only if someone could judge it, but none of them could be asked for it on top
// of the panel.
spec fn holds_up_only_when_full(
  made: Plan,
  db: State,
  candidate_id: Str,
  job: Job,
  filed: [Scorecard],
) -> Bool {
  opaque

  every name in made.held_up {
    any skill in job.details.skills {
      skill.name == name
        and is_open(skill, filed)
        and has_a_judge(db, candidate_id, skill, filed)
        and has_only_full_judges(made.suggested, db, candidate_id, skill, filed)
    }
  }
}

spec fn has_only_full_judges(
  suggested: [ShownSeat],
  db: State,
  candidate_id: Str,
  skill: Skill,
  filed: [Scorecard],
) -> Bool {
  opaque

  every id in skill.judge_ids {
    if could_judge(db, candidate_id, id, skill, filed) {
      is_left_full(suggested, db, candidate_id, id)
    }
  }
}

spec fn is_left_full(suggested: [ShownSeat], db: State, candidate_id: Str, person_id: Str) -> Bool {
  not may_take(db, candidate_id, person_id, 1) or any it in suggested {
    it.person_id == person_id and not may_take(db, candidate_id, person_id, it.skills.size + 1)
  }
}

// Whether the limits let someone be asked for so many `more` of a candidate's skills.
spec fn may_take(db: State, candidate_id: Str, person_id: Str, more: Int) -> Bool {
  job_id = db.candidates.row(candidate_id)?.job_id else return false
  job = db.jobs.row(job_id)?.details else return false
  asked = db.requests.row((candidate_id, person_id))
  if job.skill_limit is some(most) and (asked?.skills.size else 0) + more > most { return false }
  limit = job.request_limit else return true
  asked is not none or db.held_in_rows(job_id, person_id) < limit
}

// ## What `make_plan` needs of the people that it's given

spec fn are_distinct(people: [AvailableJudge]) -> Bool {
  every at, person in people {
    every earlier in 0..at { people[earlier].id != person.id }
  }
}

spec fn are_the_willing(people: [AvailableJudge], db: State, candidate_id: Str, job: Job) -> Bool {
  (every it in people { is_willing(db, candidate_id, it.id) })
    and every skill in job.details.skills {
      every id in skill.judge_ids {
        not is_willing(db, candidate_id, id) or any it in people { it.id == id }
      }
    }
}

spec fn have_true_room(people: [AvailableJudge], db: State, candidate_id: Str) -> Bool {
  every it in people {
    (it.room == 0 or may_take(db, candidate_id, it.id, it.room))
      and (it.room == max_skills or not may_take(db, candidate_id, it.id, it.room + 1))
  }
}
