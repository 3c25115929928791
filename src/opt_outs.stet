// An interviewer's ways of saying no to a candidate.
import calls
import server/backend { Tx, User }
import ../share/job_details { Line }
import ./access
import ./records { OptOut, OptOutKind }
import ./requests
import ./state { State }

pub data ShownOptOut { key person_id: Text, name: Text, kind: OptOutKind, reason: Text }

// The job's manager gets them all, and an interviewer only their own.
export query of(user: User, db: State, candidate_id: Text) -> List<ShownOptOut> {
  if access.manages_candidate(db, user, candidate_id) {
    return with_names(db, access.opt_outs_for(db, user, candidate_id))
  }

  own = access.own_opt_out(db, user, candidate_id) else return []
  with_names(db, [(user.id, own)])
}

fn with_names(db: State, saved: [(Text, OptOut)]) -> List<ShownOptOut> {
  saved.map(((person_id, it)) => ShownOptOut {
    person_id,
    name: db.name_of(person_id),
    kind: it.kind,
    reason: it.reason,
  })
}

export mutation turn_down(
  user: User,
  edit db: State,
  edit tx: Tx,
  candidate_id: Text,
  reason: Line,
) {
  _ = access.visible_candidate(db, user, candidate_id)
  if access.own_request(db, user, candidate_id) is none {
    fail calls.invalid("You have no request to turn down.")
  }

  say_no(edit db, edit tx, candidate_id, OptOut { kind: :turned_down, reason })
}

export mutation stand_aside(
  user: User,
  edit db: State,
  edit tx: Tx,
  candidate_id: Text,
  reason: Line,
) {
  candidate = access.candidate_to_stand_aside_from(db, user, candidate_id)
  name = candidate.profile.name
  if not candidate.is_interviewing { fail calls.invalid("Interviews with {name} have ended.") }
  if access.scorecards(db, user, candidate_id) is not none {
    fail calls.invalid("You've filed a scorecard for {name}, so you can't stand aside.")
  }

  say_no(edit db, edit tx, candidate_id, OptOut { kind: :stood_aside, reason })
}

fn say_no(edit db: State, edit tx: Tx, candidate_id: Text, take opt_out: OptOut) {
  if db.has_stood_aside(candidate_id, tx.user_id) {
    fail calls.invalid("You've already stood aside from this candidate.")
  }

  key = (candidate_id, tx.user_id)
  db.opt_outs.put(key, opt_out)
  requests.pull_out(edit db, edit tx, key)
}
