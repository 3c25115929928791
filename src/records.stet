// The rows that the server saves. The page never gets these, but only what a query makes of them.
import server/store
import ../share/job_details { JobDetails, Note, Skill }
import ../share/marks { Mark, Verdict }
import ../share/profile { PersonName, Profile }

pub data Colleague { name: PersonName }

pub data Job { details: JobDetails, manager_id: Text }

pub data Candidate { job_id: Text, profile: Profile }

pub data CandidateIndexes { job: store.Index<Text> }

pub CandidateIndexes is store.Indexes<Text, Candidate> {
  fn add_keys(edit self, _id: Text, candidate: Candidate) { @job.add(candidate.job_id) }
}

// Filing one opens the other marks to its author, so it can't be blank.
pub data Scorecard { author_id: Text, filed_at: Moment, marks: List<Mark>, summary: Note = "" }
  where not marks.is_empty()

pub fn Scorecard.verdict_on(self, skill: Skill) -> Verdict? {
  @marks.first_where(mark => skill.is_named(mark.skill))?.verdict
}

pub fn has_filed(filed: [Scorecard], person_id: Str) -> Bool {
  filed.any(card => card.author_id == person_id)
}

pub fn has_marked(filed: [Scorecard], person_id: Str, skill: Skill) -> Bool {
  filed.any(card => card.author_id == person_id and card.verdict_on(skill) is not none)
}
