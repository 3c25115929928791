// Filing a scorecard. No refusal here depends on anyone else's marks, so trying tells nothing.
import calls
import time
import server/backend { Tx, User }
import ../share/job_details { Skill, SkillKey, SkillName }
import ../share/marks { Mark, Sheet, Weight }
import ./access
import ./coverage
import ./records { Job, Request, Scorecard }
import ./requests
import ./state { State }

pub data SkillToMark { name: SkillName, bar: Text, weight: Weight, is_asked: Bool }
pub data MyRequest { skills: List<Text>, due: time.Date? }
pub data MyPart { has_filed: Bool, request: MyRequest?, unmarked: List<SkillToMark> }

// Gives none to the job's manager, who doesn't interview.
export query my_part(user: User, db: State, candidate_id: Text) -> MyPart? {
  (_, job) = access.visible_candidate(db, user, candidate_id)
  if access.manages(user, job) { return none }

  MyPart(
    user.id,
    job,
    access.scorecards(db, user, candidate_id),
    access.own_request(db, user, candidate_id),
  )
}

fn MyPart.new(user_id: Str, job: Job, visible: List<Scorecard>?, request: Request?) -> MyPart {
  unmarked = unmarked_skills(user_id, job, visible).map(skill => SkillToMark {
    name: skill.name,
    bar: skill.bar,
    weight: coverage.weight_of(skill, visible else [], user_id),
    is_asked: request?.skills.has(skill.name) == true,
  })

  MyPart {
    has_filed: visible is not none,
    request: request.map(it => MyRequest { skills: it.skills, due: it.due }),
    unmarked: unmarked.sorted_by(skill => (not skill.is_asked, skill.weight is not :counted)),
  }
}

export mutation file(user: User, edit db: State, edit tx: Tx, candidate_id: Text, sheet: Sheet) {
  (candidate, job) = access.candidate_to_judge(db, user, candidate_id)
  if not candidate.is_interviewing {
    fail calls.invalid("Interviews with {candidate.profile.name} have ended.")
  }

  new_marks = sheet.marks()
  if new_marks.is_empty() {
    fail calls.invalid("Mark at least one skill as a pass or a fail.")
  }

  check_marks(
    new_marks,
    job,
    unmarked_skills(user.id, job, access.scorecards(db, user, candidate_id)),
  )
  db.add_scorecard(candidate_id, Scorecard {
    author_id: tx.user_id,
    filed_at: tx.now,
    marks: new_marks,
    summary: sheet.summary,
  })

  // If they skipped a skill that they were asked for, it goes back to needing a follow-up.
  db.requests.remove((candidate_id, tx.user_id))
  requests.trim(edit db, candidate_id, job)
}

// The skills that the user hasn't marked for this candidate. Until they file, that's all of them.
fn unmarked_skills(user_id: Str, job: Job, visible: List<Scorecard>?) -> List<Skill> {
  job.details.skills.filter(skill => not records.has_marked(visible else [], user_id, skill))
}

fn check_marks(new_marks: [Mark], job: Job, take unmarked: List<Skill>) {
  for mark in new_marks {
    key = SkillKey(mark.skill)
    if not job.details.skills.any(skill => key.matches(skill.name)) {
      fail calls.invalid("{mark.skill} is no longer one of this job's skills.")
    }

    at = unmarked.find_where(skill => key.matches(skill.name))
      else fail calls.invalid("You've already marked {mark.skill}, and a mark can't be changed.")
    _ = unmarked.remove(at)
  }
}
