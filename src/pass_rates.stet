// How often each of a job's interviewers passes people. The marks come from `access.scorecards`, so
// an interviewer's figures leave out the candidates whom they haven't filed for. Otherwise they
// could read a sealed mark by watching a figure change.
import server/backend { User }
import ../share/job_details { Skill }
import ./access
import ./coverage { has_vote, votes }
import ./records { Scorecard }
import ./state { State }

// Only counted marks are in it.
pub data PassRate { passes: Int, failures: Int }

pub data JudgeRate { person_id: Text, rate: PassRate }
pub data SkillRates { skill: Text, team: PassRate, judges: List<JudgeRate> }

export query of(user: User, db: State, job_id: Text) -> List<SkillRates> {
  claim if access.visible_job(db, user, job_id) returns job
      and readable_scorecards(db, user, job_id) returns by_candidate {
    succeeds
      and result.size == job.details.skills.size
      and every at, skill in job.details.skills { are_true(result[at], skill, by_candidate) }
  }

  job = access.visible_job(db, user, job_id)
  by_candidate = readable_scorecards(db, user, job_id)
  job.details.skills.map(skill => skill_rates(skill, by_candidate))
}

// Has a list for each of the job's candidates, which is empty while theirs are sealed.
pub fn readable_scorecards(db: State, user: User, job_id: Str) -> List<List<Scorecard>> {
  // `candidate_ids` has each of this job's candidates once, and nobody who has been erased.
  claim if access.candidate_ids(db, user, job_id) returns ids {
    succeeds
      and result.size == ids.size
      and every at, id in ids { result[at] == (access.scorecards(db, user, id) else []) }
  }

  access.candidate_ids(db, user, job_id).map(id => access.scorecards(db, user, id) else [])
}

fn skill_rates(skill: Skill, by_candidate: [List<Scorecard>]) -> SkillRates {
  claim are_true(result, skill, by_candidate)

  SkillRates {
    skill: skill.name,
    team: team_rate(skill, by_candidate),
    judges: skill.judge_ids.map(id => JudgeRate {
      person_id: id,
      rate: judge_rate(skill, by_candidate, id),
    }),
  }
}

fn team_rate(skill: Skill, by_candidate: [List<Scorecard>]) -> PassRate {
  tallies = by_candidate.map(filed => coverage.tally_of(skill, filed))
  PassRate {
    passes: tallies.sum(it => Int(it.passes)),
    failures: tallies.sum(it => Int(it.failures)),
  }
}

fn judge_rate(skill: Skill, by_candidate: [List<Scorecard>], person_id: Str) -> PassRate {
  claim result.passes == by_candidate.count(filed => has_vote(skill, filed, person_id, :passed))
  claim result.failures == by_candidate.count(filed => has_vote(skill, filed, person_id, :failed))

  // Nobody is shown as having judged more candidates than there are.
  claim result.passes + result.failures <= by_candidate.size

  verdicts = by_candidate.map(filed => coverage.counted_verdict(skill, filed, person_id))
  PassRate {
    passes: verdicts.count(it => it == :passed),
    failures: verdicts.count(it => it == :failed),
  }
}

// ## For the claims

spec fn are_true(rates: SkillRates, skill: Skill, by_candidate: [List<Scorecard>]) -> Bool {
  rates.skill == skill.name
    and rates.team.passes == by_candidate.sum(filed => votes(skill, filed, :passed))
    and rates.team.failures == by_candidate.sum(filed => votes(skill, filed, :failed))
    and rates.judges.size == skill.judge_ids.size
    and every at, it in rates.judges {
      it.person_id == skill.judge_ids[at]
        and it.rate.passes
          == by_candidate.count(filed => has_vote(skill, filed, it.person_id, :passed))
        and it.rate.failures
          == by_candidate.count(filed => has_vote(skill, filed, it.person_id, :failed))
    }
}
