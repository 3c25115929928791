// What a candidate's scorecards add up to. Only a qualified interviewer's mark counts.
import unicode
import ../share/job_details { Skill }
import ../share/marks { Mark, Verdict }
import ../share/tally { Tally }
import ./records { Scorecard }

pub fn tally_of(skill: Skill, filed: [Scorecard]) -> Tally {
  claim result.skill == skill.name
  claim result.passes == filed.count(card => counts_as(card, skill, :passed))
  claim result.failures == filed.count(card => counts_as(card, skill, :failed))

  // A skill shows as untested exactly when nobody who is qualified for it has marked it.
  claim (result.standing() is not :untested) == any card in filed {
    skill.judge_ids.has(card.author_id) and any mark in card.marks { is_about(mark, skill) }
  }

  // No candidate is shown as passing or failing a skill unless someone qualified said so.
  claim if result.standing() is :passed | :disputed { was_said(filed, skill, :passed) }
  claim if result.standing() is :failed | :disputed { was_said(filed, skill, :failed) }

  Tally {
    skill: skill.name,
    passes: votes(skill, filed, :passed),
    failures: votes(skill, filed, :failed),
  }
}

pub fn tallies(skills: [Skill], filed: [Scorecard]) -> List<Tally> {
  claim result.size == skills.size
  claim every at, skill in skills { result[at] == tally_of(skill, filed) }

  skills.map(skill => tally_of(skill, filed))
}

fn votes(skill: Skill, filed: [Scorecard], verdict: Verdict) -> Size {
  filed.count(card => skill.judge_ids.has(card.author_id) and card.verdict_on(skill) == verdict)
}

// ## For the claims
// These use none of the code's helpers, or a slip in one would change the claims too.

pub spec fn is_about(mark: Mark, skill: Skill) -> Bool {
  unicode.name_key(mark.skill) == unicode.name_key(skill.name)
}

// A scorecard has one vote. It can't be saved with a second mark for the same skill.
pub spec fn counts_as(card: Scorecard, skill: Skill, verdict: Verdict) -> Bool {
  skill.judge_ids.has(card.author_id)
    and card.marks.first_where(mark => is_about(mark, skill))?.verdict == verdict
}

spec fn was_said(filed: [Scorecard], skill: Skill, verdict: Verdict) -> Bool {
  any card in filed {
    skill.judge_ids.has(card.author_id)
      and any mark in card.marks { is_about(mark, skill) and mark.verdict == verdict }
  }
}
