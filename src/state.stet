// What the server saves. Rows are held in memory, and each change is synced to a log on disk before
// the reply is sent. rules.stet has what every change has to obey.
part rules

import server/members
import server/saved_state { Tx }
import server/store
import ../share/roles { Role }
import ./records { Candidate, CandidateIndexes, Colleague, Job }

pub type State {
  pub colleagues: store.Table<Text, Colleague> = store.Table(),  // by account id
  pub jobs: store.Table<Text, Job> = store.Table(),
  pub candidates: store.Table<Text, Candidate, store.InMemory, CandidateIndexes> = store.Table(),
}

pub State is store.Tables

pub const database = saved_state.Database<State>.new()

// Users sign in with an email address that they've shown is theirs. Their session is in a cookie.
pub const store_options: saved_state.Options = saved_state.Options {
  members: members.Options {
    token_transport: :cookie,
    names: :confirmed_emails,
    top_role: Role.admin.rank,  // so that an admin who leaves can be removed by another
  },
}

pub fn State.name_of(self, person_id: Str) -> Text { @colleagues.get(person_id)?.name else "" }
