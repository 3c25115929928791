// The steps of privacy.stet's proofs, from the rows up to a whole board. Nothing here is a rule.
part of privacy

// ## Walks
// Two walks agree if they find the same rows, since both are in the order of their keys.

proof fn same_ids(one: State, other: State, user: User, job_id: Text) {
  claim if look_alike(one, other, user)
      and access.candidate_ids(one, user, job_id) returns a
      and access.candidate_ids(other, user, job_id) returns b {
    identical(a, b)
  }

  if look_alike(one, other, user)
      and access.candidate_ids(one, user, job_id) returns a
      and access.candidate_ids(other, user, job_id) returns b {
    same_members_sorted(a, b, (x, y) => x < y)
  }
}

proof fn same_requests(one: State, other: State, user: User, id: Text) {
  claim if look_alike(one, other, user)
      and access.requests_for(one, user, id) returns a
      and access.requests_for(other, user, id) returns b {
    identical(a, b)
  }

  if look_alike(one, other, user)
      and access.requests_for(one, user, id) returns a
      and access.requests_for(other, user, id) returns b {
    same_members_sorted(a, b, (x, y) => x.0 < y.0)
  }
}

proof fn same_opt_outs(one: State, other: State, user: User, id: Text) {
  claim if look_alike(one, other, user)
      and access.opt_outs_for(one, user, id) returns a
      and access.opt_outs_for(other, user, id) returns b {
    identical(a, b)
  }

  if look_alike(one, other, user)
      and access.opt_outs_for(one, user, id) returns a
      and access.opt_outs_for(other, user, id) returns b {
    same_members_sorted(a, b, (x, y) => x.0 < y.0)
  }
}

proof fn same_own_requests(one: State, other: State, user: User) {
  claim if look_alike(one, other, user)
      and access.own_request_keys(one, user) returns a
      and access.own_request_keys(other, user) returns b {
    identical(a, b)
  }

  if look_alike(one, other, user)
      and access.own_request_keys(one, user) returns a
      and access.own_request_keys(other, user) returns b {
    same_members_sorted(a, b, (x, y) => x < y)
  }
}

proof fn same_workloads(one: State, other: State, user: User) {
  claim if look_alike(one, other, user)
      and Workloads.seen_by(one, user) returns a
      and Workloads.seen_by(other, user) returns b {
    identical(a, b)
  }

  if look_alike(one, other, user)
      and access.countable_requests(one, user) returns a
      and access.countable_requests(other, user) returns b {
    same_members_sorted(a, b, (x, y) => x < y)
    prove identical(workload.with_job_ids(one, a), workload.with_job_ids(other, b))
  }
}

proof fn same_offers(one: State, other: State, user: User, id: Text) {
  spec job_id = one.candidates.row(id)?.job_id else ""
  spec applies = look_alike(one, other, user) and job_of(one, id)?.manager_id == user.id
  claim if applies {
    one.offer_holders(job_id).size() == other.offer_holders(job_id).size()
  }

  if applies {
    pigeonhole(one.offer_holders(job_id).keys(), it => it, other.offer_holders(job_id).keys())
    pigeonhole(other.offer_holders(job_id).keys(), it => it, one.offer_holders(job_id).keys())
  }
}

proof fn same_readable_scorecards(one: State, other: State, user: User, job_id: Text) {
  claim if look_alike(one, other, user)
      and pass_rates.readable_scorecards(one, user, job_id) returns a
      and pass_rates.readable_scorecards(other, user, job_id) returns b {
    identical(a, b)
  }

  same_ids(one, other, user, job_id)
}

// ## Boards

proof fn same_plan(one: State, other: State, user: User, id: Text, workloads: Workloads) {
  claim if look_alike(one, other, user)
      and follow_ups.plan_for(one, user, id, workloads) returns a
      and follow_ups.plan_for(other, user, id, workloads) returns b {
    identical(a, b)
  }

  same_requests(one, other, user, id)
  same_opt_outs(one, other, user, id)
}

proof fn same_card(one: State, other: State, user: User, id: Text, workloads: Workloads) {
  claim if look_alike(one, other, user)
      and board.card(one, user, id, workloads) returns a
      and board.card(other, user, id, workloads) returns b {
    identical(a, b)
  }

  same_plan(one, other, user, id, workloads)
}

proof fn same_cards(one: State, other: State, user: User, job_id: Text, workloads: Workloads) {
  claim if look_alike(one, other, user)
      and board.cards_for(one, user, job_id, workloads) returns a
      and board.cards_for(other, user, job_id, workloads) returns b {
    identical(a, b)
  }

  same_ids(one, other, user, job_id)
  prove every id: Text {
    if look_alike(one, other, user)
        and board.card(one, user, id, workloads) returns a
        and board.card(other, user, id, workloads) returns b {
      identical(a, b)
    }
  } by {
    same_card(one, other, user, id, workloads)
  }
}

proof fn same_pipeline(
  one: State,
  other: State,
  user: User,
  id: Text,
  job: Job,
  workloads: Workloads,
) {
  claim if look_alike(one, other, user)
      and board.pipeline(one, user, id, job, workloads) returns a
      and board.pipeline(other, user, id, job, workloads) returns b {
    identical(a, b)
  }

  same_cards(one, other, user, id, workloads)
}

proof fn same_pipelines(
  one: State,
  other: State,
  user: User,
  listed: [(Text, Job)],
  workloads: Workloads,
) {
  claim if look_alike(one, other, user)
      and board.pipelines_for(one, user, listed, workloads) returns a
      and board.pipelines_for(other, user, listed, workloads) returns b {
    identical(a, b)
  }

  if look_alike(one, other, user)
      and board.pipelines_for(one, user, listed, workloads) returns a
      and board.pipelines_for(other, user, listed, workloads) returns b {
    prove every at in 0..listed.size { identical(a[at], b[at]) } by {
      same_pipeline(one, other, user, listed[at].0, listed[at].1, workloads)
    }
  }
}
