// What the server saves. Rows are held in memory, and each change is synced to a log on disk before
// the reply is sent. rules.stet has what every change has to obey.
part rules

import unicode
import server/members
import server/private_rows { Private }
import server/saved_state { Tx }
import server/store
import ../share/job_details { Skill, SkillName }
import ../share/profile { href_of }
import ../share/roles { Role }
import ./colleague_names { comparison_key }
import ./decision_records
import ./records {
  Candidate, CandidateIndexes, Colleague, Decision, Job, OptOut, RecordedSkill, Request,
  RequestIndexes, Scorecard,
}

pub type State {
  pub colleagues: store.Table<Text, Colleague> = store.Table(),  // by account id
  pub jobs: store.Table<Text, Job> = store.Table(),
  pub candidates: store.Table<Text, Candidate, store.InMemory, CandidateIndexes> = store.Table(),

  // Each row has all of one candidate's scorecards, oldest first. Its key and its owner are the
  // candidate's id. main.stet lists the only functions that can look inside one.
  pub scorecards: store.Table<Text, Private<List<Scorecard>>> = store.Table(),

  // For both, the key is the candidate's id and the interviewer's.
  pub requests: store.Table<(Text, Text), Request, store.InMemory, RequestIndexes> = store.Table(),
  pub opt_outs: store.Table<(Text, Text), OptOut> = store.Table(),
}

pub State is store.Tables

pub const database = saved_state.Database<State>.new()

// Users sign in with an email address that they've shown is theirs. Their session is in a cookie.
pub const store_options: saved_state.Options = saved_state.Options {
  members: members.Options {
    token_transport: :cookie,
    names: :confirmed_emails,
    top_role: Role.admin.rank,  // so that an admin who leaves can be removed by another
  },
}

pub fn State.name_of(self, person_id: Str) -> Text { @colleagues.get(person_id)?.name else "" }

pub fn State.is_available(self, person_id: Str) -> Bool {
  @colleagues.get(person_id) is some(it) and not it.is_away and not it.has_left
}

// Counts the offers that are out, and those that have been accepted.
pub fn State.offers_for(self, job_id: Str) -> Int {
  // The rule on openings and the code both count by this, so it's held to the rows themselves,
  // without the index or `takes_opening`. The store stops counting at 2^50.
  claim result == min(@offer_holders(job_id).size(), 1 << 50)

  @candidates.count_by(it => it.offer, job_id)
}

pub spec fn State.offer_holders(self, job_id: Str) -> SpecMap<Text, Candidate> {
  @candidates.contents().filter((_, it) => it.job_id == job_id and it.stage is :offered | :hired)
}

pub fn State.job_id_of(self, candidate_id: Str) -> Text? {
  @candidates.read(candidate_id, it => copy it.job_id)
}

// Counts someone's open requests for one job.
pub fn State.requests_held(self, job_id: Str, person_id: Str) -> Int {
  // The rule on limits and the code both count by this, so it's held to the rows themselves.
  claim result == @held_in_rows(job_id, person_id)

  keys = @requests.all_with_key(it => it.interviewer, person_id).keys()
  proof counts_all_held(self, keys, job_id, person_id)
  proof count_same(
    keys,
    key => @job_id_of(key.0) == job_id,
    key => @is_held(key, job_id, person_id),
  )
  keys.count(key => @job_id_of(key.0) == job_id)
}

pub spec fn State.is_held(self, key: (Text, Text), job_id: Str, person_id: Str) -> Bool {
  key.1 == person_id and @candidates.row(key.0)?.job_id == job_id
}

pub spec fn State.held_in_rows(self, job_id: Str, person_id: Str) -> Int {
  @requests.contents().filter((key, _) => @is_held(key, job_id, person_id)).size()
}

// Any walk that finds all of those requests gives their count.
pub proof fn counts_all_held(db: State, keys: [(Text, Text)], job_id: Str, person_id: Str) {
  require keys.strictly_sorted((a, b) => a < b)
  require every key: (Text, Text) {
    if db.is_held(key, job_id, person_id) { keys.has(key) == (db.requests.row(key) is not none) }
  }

  claim keys.count(key => db.is_held(key, job_id, person_id)) == db.held_in_rows(job_id, person_id)

  found = keys.filter(key => db.is_held(key, job_id, person_id))
  saved = db.requests.contents().filter((key, _) => db.is_held(key, job_id, person_id)).keys()
  pigeonhole(found, it => it, saved)
  pigeonhole(saved, it => it, found)
}

pub fn State.has_stood_aside(self, candidate_id: Str, person_id: Str) -> Bool {
  @opt_outs.get((candidate_id, person_id))?.kind == :stood_aside
}

// Whether they've stood aside from any of this job's candidates.
pub fn State.has_stood_aside_in(self, job_id: Str, person_id: Str) -> Bool {
  // The rule on handovers and the code both ask this, so it's held to the rows themselves.
  claim result == any id: Text {
    @candidates.row(id)?.job_id == job_id and @opt_outs.row((id, person_id))?.kind == :stood_aside
  }

  @opt_outs.all().to_list().any(((key, it)) => {
    key.1 == person_id and it.kind is :stood_aside and @job_id_of(key.0) == job_id
  })
}

pub fn State.record_decision(
  edit self,
  id: Str,
  take candidate: Candidate,
  take decision: Decision,
) {
  candidate.stage = decision.stage
  candidate.history.push(decision)
  @candidates.put(id, candidate)
  _ = @requests.remove_range(:under(id))
}

pub fn State.add_scorecard(edit self, candidate_id: Str, take card: Scorecard) {
  var filed = unsealed(@scorecards.get(candidate_id))
  filed.push(card)
  @scorecards.put(candidate_id, Private(candidate_id, filed))
}

// Only the functions that main.stet lists can call these two.

pub fn unsealed(stored: Private<List<Scorecard>>?) -> List<Scorecard> {
  row = stored else return []
  row.read(private_rows.read_as(row.owner)) else []
}

pub fn unsealed_record(decision: Decision) -> List<RecordedSkill>? {
  sealed = try decision.record
  sealed.read(private_rows.read_as(sealed.owner))
}
