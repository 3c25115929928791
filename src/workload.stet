// How many interviews each person has been asked for. access.stet says which requests may count.
import server/backend { User }
import ../share/roles { Role }
import ./access
import ./state { State }

pub data Workloads {
  in_all: Map<Text, Int> = Map(),           // by their id
  by_job: Map<(Text?, Text), Int> = Map(),  // by the job's id and theirs
}

pub spec fn Workloads.are_true_of(self, db: State, job_id: Text) -> Bool {
  every id: Text {
    (@by_job.get((job_id, id)) else 0) == db.held_in_rows(job_id, id)
  }
}

// This reads every open request, so call it once in a query.
pub fn Workloads.seen_by(db: State, user: User) -> Workloads {
  claim every job_id: Text {
    if user.role >= Role.manager.rank
        and db.jobs.row(job_id) is some(job)
        and not job.details.has_judge(user.id) {
      result.are_true_of(db, job_id)
    }
  }

  keys = access.countable_requests(db, user)

  // Only other jobs' requests were left out, so those keys have all that's held for such a job.
  prove every job_id: Text {
    every id: Text {
      if user.role >= Role.manager.rank
          and db.jobs.row(job_id) is some(job)
          and not job.details.has_judge(user.id) {
        keys.count(key => db.is_held(key, job_id, id)) == db.held_in_rows(job_id, id)
      }
    }
  } by {
    state.counts_all_held(db, keys, job_id, id)
  }

  Workloads { in_all: count_by_person(keys), by_job: count_by_job(with_job_ids(db, keys)) }
}

fn count_by_person(request_keys: [(Text, Text)]) -> Map<Text, Int> {
  var counts = Map<Text, Int>()
  for (_, person_id) in request_keys { counts.get_or_insert(person_id, 0) += 1 }
  counts
}

// Puts the job's id in place of each candidate's.
pub fn with_job_ids(db: State, request_keys: [(Text, Text)]) -> List<(Text?, Text)> {
  claim every job_id: Text {
    every id: Text {
      result.count(it => it == (some(job_id), id))
        == request_keys.count(key => db.is_held(key, job_id, id))
    }
  }

  request_keys.map(key => (db.job_id_of(key.0), key.1))
}

fn count_by_job(pairs: [(Text?, Text)]) -> Map<(Text?, Text), Int> {
  claim every pair: (Text?, Text) { (result.get(pair) else 0) == pairs.count(it => it == pair) }

  var counts = Map<(Text?, Text), Int>()
  for pair in pairs { counts.get_or_insert(pair, 0) += 1 }
  counts
}
