// The rows that the server saves. The page never gets these, but only what a query makes of them.
import time
import server/private_rows { Private }
import server/store
import ../share/job_details { JobDetails, Line, Note, Skill, SkillKey, SkillName }
import ../share/marks { Mark, Verdict }
import ../share/profile { PersonName, Profile }
import ../share/stage { Stage }
import ../share/tally { Tally }

// `has_left` is set when their account is disabled or their invitation is withdrawn.
pub data Colleague { name: PersonName, is_away: Bool = false, has_left: Bool = false }

pub data Job {
  details: JobDetails,
  manager_id: Text,
  past_manager_ids: List<Text> = [],
  is_closed: Bool = false,
}

// Whoever has managed a job has seen its marks, so could never judge its candidates blind.
pub fn Job.keeps_managers_out(self) -> Bool {
  // The rule in rules.stet would still hold if this refused too much.
  claim result or any skill in @details.skills {
    any id in skill.judge_ids { id == @manager_id or @past_manager_ids.has(id) }
  }

  not @details.has_judge(@manager_id) and not @past_manager_ids.any(id => @details.has_judge(id))
}

pub data RecordedMark { author_id: Text, verdict: Verdict, is_counted: Bool }
pub data RecordedSkill { tally: Tally, marks: List<RecordedMark> }

pub data Decision {
  stage: Stage,
  manager_id: Text,
  at: Moment,
  reason: Note,

  // How the job's skills stood at an offer or a decline, unless an earlier release saved it. It has
  // marks, so it's sealed as the scorecards are.
  record: Private<List<RecordedSkill>>? = none,
}

pub data Candidate {
  job_id: Text,
  profile: Profile,
  stage: Stage = :interviewing,
  history: List<Decision> = [],
}

// Both are by the job's id. `offer` has only the candidates who take up one of its openings.
pub data CandidateIndexes { job: store.Index<Text>, offer: store.Index<Text> }

pub CandidateIndexes is store.Indexes<Text, Candidate> {
  fn add_keys(edit self, _id: Text, candidate: Candidate) {
    @job.add(candidate.job_id)
    if candidate.stage.takes_opening { @offer.add(candidate.job_id) }
  }
}

// Filing one opens the other marks to its author, so it can't be blank.
pub data Scorecard { author_id: Text, filed_at: Moment, marks: List<Mark>, summary: Note = "" }
  where not marks.is_empty()

pub fn Scorecard.verdict_on(self, skill: Skill) -> Verdict? {
  key = SkillKey(skill.name)
  @marks.first_where(mark => key.matches(mark.skill))?.verdict
}

pub fn has_filed(filed: [Scorecard], person_id: Str) -> Bool {
  filed.any(card => card.author_id == person_id)
}

pub fn has_marked(filed: [Scorecard], person_id: Str, skill: Skill) -> Bool {
  filed.any(card => card.author_id == person_id and card.verdict_on(skill) is not none)
}

// An interview that a manager has asked for, and whose scorecard hasn't come yet.
pub data Request { skills: List<SkillName>, due: time.Date? }

pub data RequestIndexes { interviewer: store.Index<Text> }

pub RequestIndexes is store.Indexes<(Text, Text), Request> {
  fn add_keys(edit self, key: (Text, Text), _request: Request) { @interviewer.add(key.1) }
}

// An interviewer has turned down their request for a candidate, or stood aside from them for good.
pub data OptOut { kind: OptOutKind, reason: Line }
pub type OptOutKind = turned_down | stood_aside
