// The lines of a scorecard's sheet while it's being filled in. A skill gets a line when it's
// marked. The line follows its skill by name, and stays if the skill can no longer be marked.
import editing { Draft }
import ../../share/job_details { SkillKey, SkillName }
import ../../share/marks { Sheet, SheetLine, Verdict }
import ../../src/scorecards { SkillToMark }

pub fn blank(name: SkillName) -> SheetLine {
  SheetLine { name_key: SkillKey(name).text, skill: name }
}

pub fn position_of(sheet: Draft<Sheet>, name: Str) -> Int? {
  key = SkillKey(name).text
  sheet.lines.find_where(line => line.name_key.text() == key)
}

// The sheet's skills that can no longer be marked, and then all those that can.
pub fn skills_to_show(sheet: Draft<Sheet>, markable: [SkillToMark]) -> List<SkillName> {
  keys = markable.map(skill => SkillKey(skill.name).text)
  lost = sheet.lines.filter(line => not keys.has(line.name_key.text()))
  lost.filter_map(line => line.skill.value()) + markable.map(skill => skill.name)
}

// `verdict` is none for "Not tested".
pub fn set_verdict(
  edit sheet: Draft<Sheet>,
  name: SkillName,
  verdict: Verdict?,
  is_markable: Bool,
) {
  if position_of(sheet, name) is some(at) {
    sheet.lines[at].verdict.set(verdict)

    // A line with nothing in it would still count as unsaved work.
    is_blank = verdict is none and sheet.lines[at].evidence.text().is_empty()
    if is_blank and is_markable { _ = sheet.lines.remove(at) }
  } else if verdict is not none {
    sheet.lines.add().set(SheetLine { ..blank(name), verdict })
  }
}

// Gives the lines the order and the spelling of `names`.
pub fn arrange_as(edit sheet: Draft<Sheet>, names: [SkillName]) {
  for name in names {
    at = position_of(sheet, name) else continue
    var line = sheet.lines.remove(at)
    line.skill.set(name)
    sheet.lines.push(line)
  }
}
