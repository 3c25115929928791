// Proves that an interviewer who hasn't filed learns nothing of a candidate's marks. Nothing calls
// this code, and main.stet imports it so that `stet prove` proves it.
import server/backend { User }
import server/private_rows { Private }
import ./access
import ./board
import ./candidates
import ./decisions
import ./follow_ups
import ./records { Scorecard }
import ./results
import ./scorecards
import ./state { State }

// Any two things that a candidate's row of scorecards could be. None is no row at all.
pub data Secret { candidate_id: Text, one: List<Scorecard>?, other: List<Scorecard>? }

// This doesn't ask access.stet, or a mistake there would change the rule along with the code.
fn Secret.is_kept_from(self, user: User, db: State) -> Bool {
  job_id = db.candidates.get(@candidate_id)?.job_id else ""
  db.jobs.get(job_id)?.manager_id != user.id
    and (@one else []).all(card => card.author_id != user.id)
    and (@other else []).all(card => card.author_id != user.id)
}

fn set_scorecards(edit db: State, id: Str, filed: List<Scorecard>?) {
  if filed is some(cards) {
    db.scorecards.put(id, Private(id, cards))
  } else {
    db.scorecards.remove(id)
  }
}

type Outcome<T, E> = replied(T) | refused(E)

fn outcome<T: Owned, E: Owned>(ask: fn() -> T fails E) -> Outcome<T, E> {
  :replied(ask() catch refusal { return :refused(refusal) })
}

// Whether a query gives the same reply, or the same refusal, whichever the secret is.
fn answers_alike<T: Owned, E: Owned>(
  edit db: State,
  user: User,
  secret: Secret,
  ask: fn(State) -> T fails E,
) -> ProofOnly<Bool> {
  if not secret.is_kept_from(user, db) { return proof_only(true) }

  set_scorecards(edit db, secret.candidate_id, secret.one)
  first = outcome(() => ask(db))
  set_scorecards(edit db, secret.candidate_id, secret.other)
  second = outcome(() => ask(db))
  proof_only(identical(first, second))
}

// There's one of these for each query that a candidate's page makes.

pub fn sealed_in_results(edit db: State, user: User, secret: Secret, id: Text) -> ProofOnly<Bool>
    fails nothing {
  claim result

  answers_alike(edit db, user, secret, world => results.of(user, world, id))
}

pub fn sealed_in_profile(edit db: State, user: User, secret: Secret, id: Text) -> ProofOnly<Bool>
    fails nothing {
  claim result

  answers_alike(edit db, user, secret, world => candidates.one(user, world, id))
}

pub fn sealed_in_my_part(edit db: State, user: User, secret: Secret, id: Text) -> ProofOnly<Bool>
    fails nothing {
  claim result

  answers_alike(edit db, user, secret, world => scorecards.my_part(user, world, id))
}

pub fn sealed_in_plan(edit db: State, user: User, secret: Secret, id: Text) -> ProofOnly<Bool>
    fails nothing {
  claim result

  answers_alike(edit db, user, secret, world => follow_ups.plan(user, world, id))
}

pub fn sealed_in_options(edit db: State, user: User, secret: Secret, id: Text) -> ProofOnly<Bool>
    fails nothing {
  claim result

  answers_alike(edit db, user, secret, world => decisions.options(user, world, id))
}

// This covers the candidate's own card. Whole boards are tested, in privacy.tests.
pub fn sealed_in_card(edit db: State, user: User, secret: Secret) -> ProofOnly<Bool> fails nothing {
  claim result

  answers_alike(edit db, user, secret, world => {
    board.card(world, user, secret.candidate_id, access.workloads(world, user))
  })
}
