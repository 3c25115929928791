// A candidate's marks, and what's worked out from them. All of it comes from `access.scorecards`,
// so an interviewer gets none of it until they've filed.
import server/backend { User }
import ../share/job_details { Skill, SkillKey }
import ../share/marks { Mark, Weight }
import ../share/tally { Tally }
import ./access
import ./coverage
import ./records { Scorecard }
import ./state { State }

// `was_blind` is false if its author had filed before, and so could see the other marks.
pub data ShownMark { author: Text, mark: Mark, weight: Weight, was_blind: Bool }

pub data SkillResult { tally: Tally, bar: Text, marks: List<ShownMark> }
pub data ShownScorecard { author: Text, filed_at: Moment, marks: List<Mark>, summary: Text }
pub data Results { skills: List<SkillResult>, scorecards: List<ShownScorecard> }

export query of(user: User, db: State, candidate_id: Text) -> Results? {
  (_, job) = access.visible_candidate(db, user, candidate_id)
  filed = try access.scorecards(db, user, candidate_id)
  Results {
    skills: job.details.skills.map(skill => skill_result(db, skill, filed)),
    scorecards: filed.map(card => ShownScorecard {
      author: db.name_of(card.author_id),
      filed_at: card.filed_at,
      marks: card.marks,
      summary: card.summary,
    }),
  }
}

fn skill_result(db: State, skill: Skill, filed: [Scorecard]) -> SkillResult {
  key = SkillKey(skill.name)
  var shown = List<ShownMark>()
  for at, card in filed {
    mark = card.marks.first_where(it => key.matches(it.skill)) else continue
    shown.push(ShownMark {
      author: db.name_of(card.author_id),
      mark,
      weight: coverage.weight_of(skill, filed[..at], card.author_id),
      was_blind: not records.has_filed(filed[..at], card.author_id),
    })
  }

  SkillResult { tally: coverage.tally_of(skill, filed), bar: skill.bar, marks: shown }
}
