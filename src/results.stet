// A candidate's marks, and what's worked out from them. All of it comes from `access.scorecards`,
// so an interviewer gets none of it until they've filed.
import server/backend { User }
import ../share/marks { Mark }
import ./access
import ./records { Scorecard }
import ./state { State }

// `was_blind` is false if its author had filed before, and so could see the other marks.
pub data ShownScorecard {
  author: Text,
  filed_at: Moment,
  was_blind: Bool,
  marks: List<Mark>,
  summary: Text,
}

pub data Results { scorecards: List<ShownScorecard> }

export query of(user: User, db: State, candidate_id: Text) -> Results? {
  _ = access.visible_candidate(db, user, candidate_id)
  filed = try access.scorecards(db, user, candidate_id)
  Results { scorecards: shown_scorecards(filed, filed.map(card => db.name_of(card.author_id))) }
}

fn shown_scorecards(filed: [Scorecard], authors: [Text]) -> List<ShownScorecard> {
  var shown = List<ShownScorecard>()
  for at, card in filed {
    shown.push(ShownScorecard {
      author: authors[at],
      filed_at: card.filed_at,
      was_blind: not records.has_filed(filed[..at], card.author_id),
      marks: card.marks,
      summary: card.summary,
    })
  }

  shown
}
