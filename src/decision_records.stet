// What an offer or a decline rested on. A job can change afterward, but its record doesn't.
import ../share/job_details { Skill }
import ./coverage
import ./records { RecordedMark, RecordedSkill, Scorecard }

pub fn record_of(skills: [Skill], filed: [Scorecard]) -> List<RecordedSkill> {
  skills.map(skill => RecordedSkill {
    tally: coverage.tally_of(skill, filed),
    marks: marks_for(skill, filed),
  })
}

fn marks_for(skill: Skill, filed: [Scorecard]) -> List<RecordedMark> {
  var marks = List<RecordedMark>()
  for at, card in filed {
    verdict = card.verdict_on(skill) else continue
    is_counted = coverage.weight_of(skill, filed[..at], card.author_id) is :counted
    marks.push(RecordedMark { author_id: card.author_id, verdict, is_counted })
  }

  marks
}
