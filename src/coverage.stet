// What a candidate's scorecards add up to. Only a qualified interviewer's mark counts.
import ../share/job_details { Skill }
import ../share/marks { Verdict }
import ../share/tally { Tally }
import ./records { Scorecard }

pub fn tally_of(skill: Skill, filed: [Scorecard]) -> Tally {
  // A skill shows as untested exactly when nobody who is qualified for it has marked it.
  claim (result.standing() is not :untested) == any card in filed {
    skill.judge_ids.has(card.author_id) and any mark in card.marks { skill.is_named(mark.skill) }
  }

  Tally {
    skill: skill.name,
    passes: votes(skill, filed, :passed),
    failures: votes(skill, filed, :failed),
  }
}

pub fn tallies(skills: [Skill], filed: [Scorecard]) -> List<Tally> {
  skills.map(skill => tally_of(skill, filed))
}

fn votes(skill: Skill, filed: [Scorecard], verdict: Verdict) -> Size {
  filed.count(card => skill.judge_ids.has(card.author_id) and card.verdict_on(skill) == verdict)
}
