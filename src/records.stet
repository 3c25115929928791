// The rows that the server saves. The page never gets these, but only what a query makes of them.
import server/store
import ../share/job_details { JobDetails }
import ../share/profile { PersonName, Profile }

pub data Colleague { name: PersonName }

pub data Job { details: JobDetails, manager_id: Text }

pub data Candidate { job_id: Text, profile: Profile }

pub data CandidateIndexes { job: store.Index<Text> }

pub CandidateIndexes is store.Indexes<Text, Candidate> {
  fn add_keys(edit self, _id: Text, candidate: Candidate) { @job.add(candidate.job_id) }
}
