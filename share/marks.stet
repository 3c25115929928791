// What an interviewer says about a candidate's skills.
import ./job_details { Note, SkillName }

pub table Verdict | label: Str | tone: Literal {
  passed          | "Pass"     | "success"
  failed          | "Fail"     | "danger"
}

pub data Mark { skill: SkillName, verdict: Verdict, evidence: Note = "" }

// Whether a mark counts, or else why it's advisory. It's an echo if its author could already see a
// qualified colleague's mark for the same skill.
pub type Weight = counted | unqualified | echo

// A scorecard as it's filled in. A skill that wasn't tested has no line, or no verdict. There may
// be more lines than a job has skills, since one that's dropped or renamed leaves its line behind.
pub data Sheet { lines: List<SheetLine>, summary: Note = "" }

pub data SheetLine {
  key name_key: Text = "",  // This keeps a form's row with its skill if the name is respelled.
  skill: SkillName,
  verdict: Verdict? = none,
  evidence: Note = "",
}

pub fn Sheet.marks(self) -> List<Mark> {
  @lines.filter_map(line => Mark {
    skill: line.skill,
    verdict: try line.verdict,
    evidence: line.evidence,
  })
}
