// What a hiring manager says about a job. A form shows the message that follows each `where`.
import unicode

// Finding the shortest panel takes twice as long with each skill, so this has to stay small.
pub const max_skills = 12

pub type JobTitle = Text
  where not it.is_blank() and it.char_count() <= 100, "Enter a title of up to 100 characters."

pub type Openings = Int where 1 <= it <= 999, "Enter a number from 1 to 999."

pub type SkillName = Text
  where not it.is_blank() and it.char_count() <= 60, "Name the skill, in up to 60 characters."

pub type Line = Text where it.char_count() <= 200, "Keep this to 200 characters."
pub type Note = Text where it.char_count() <= 2_000, "Keep this to 2,000 characters."

pub data Skill {
  key id: Int,  // This only tells the form's rows apart. Marks go by the name.
  name: SkillName,
  bar: Line = "",              // what it takes to pass
  judge_ids: List<Text> = [],  // the interviewers who are qualified to judge it
}

// Says whether two names are the same skill, as they are if they differ only in case. `text` is the
// same for both. It's slow to work out for a long name that isn't ASCII, so to search a list, make
// the key once.
pub type SkillKey { name: Str, pub readonly text: Text }

pub fn SkillKey.new(name: Str) -> SkillKey { SkillKey { name, text: unicode.name_key(name) } }

pub fn SkillKey.matches(self, other: Str) -> Bool {
  // Comparing the names first only saves time.
  claim if @text == unicode.name_key(@name) { result == (unicode.name_key(other) == @text) }

  other == @name or unicode.name_key(other) == @text
}

pub type Skills = List<Skill> where 1 <= it.size <= max_skills, "List from 1 to 12 skills."

pub type SkillLimit = Int where 1 <= it <= max_skills, "Enter a number from 1 to 12."
pub type RequestLimit = Int where 1 <= it <= 99, "Enter a number from 1 to 99."

pub data JobDetails {
  title: JobTitle,
  team: Line = "",
  openings: Openings = 1,
  skills: Skills,

  // The most skills in one request, and the most open requests that a colleague holds for this job.
  skill_limit: SkillLimit? = none,
  request_limit: RequestLimit? = none,
}

pub fn JobDetails.has_judge(self, person_id: Str) -> Bool {
  // Who may see a job, and who may file, both rest on this.
  claim result == any skill in @skills {
    any id in skill.judge_ids { id == person_id }
  }

  @skills.any(skill => skill.judge_ids.has(person_id))
}

// Everyone who is qualified for a skill, each listed once.
pub fn JobDetails.judge_ids(self) -> List<Text> {
  claim every skill in @skills {
    every id in skill.judge_ids { result.has(id) }
  }

  claim every at, id in result {
    every earlier in 0..at { result[earlier] != id }
  }

  var ids = List<Text>()
  for id in Set.of(@skills.flat_map(skill => skill.judge_ids)) { ids.push(id) }
  ids
}
