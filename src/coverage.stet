// What a candidate's scorecards add up to. A mark counts only if its author is qualified, and
// couldn't yet see a qualified colleague's mark for that skill.
import unicode
import ../share/job_details { Skill }
import ../share/marks { Mark, Verdict, Weight }
import ../share/tally { Tally }
import ./records { Scorecard, has_filed }

// The weight of a mark that this person files after the `earlier` scorecards.
pub fn weight_of(skill: Skill, earlier: [Scorecard], person_id: Str) -> Weight {
  claim (result is :counted) == would_count(skill, earlier, person_id)
  claim (result is :unqualified) == (not skill.judge_ids.has(person_id))

  if not skill.judge_ids.has(person_id) { return :unqualified }
  if has_filed(earlier, person_id) and is_judged(skill, earlier) { :echo } else { :counted }
}

// Everyone whose mark for this skill would count if they filed it now.
pub fn voters(skill: Skill, filed: [Scorecard]) -> List<Text> {
  claim every id: Text { result.has(id) == would_count(skill, filed, id) }

  if not is_judged(skill, filed) { return skill.judge_ids }
  skill.judge_ids.filter(id => not has_filed(filed, id))
}

pub fn is_judged(skill: Skill, filed: [Scorecard]) -> Bool {
  claim result == has_qualified_mark(skill, filed)

  filed.any(card => skill.judge_ids.has(card.author_id) and card.verdict_on(skill) is not none)
}

pub fn tally_of(skill: Skill, filed: [Scorecard]) -> Tally {
  claim result.skill == skill.name
  claim result.passes == votes(skill, filed, :passed)
  claim result.failures == votes(skill, filed, :failed)

  // A skill shows as untested exactly when nobody who is qualified for it has marked it.
  claim (result.standing() is not :untested) == has_qualified_mark(skill, filed)

  // No candidate is shown as passing or failing a skill unless someone qualified said so.
  claim if result.standing() is :passed | :disputed { was_said(filed, skill, :passed) }
  claim if result.standing() is :failed | :disputed { was_said(filed, skill, :failed) }

  var passes: Size = 0, failures: Size = 0
  for at, card in filed {
    invariant passes == votes(skill, filed[..at], :passed)
    invariant failures == votes(skill, filed[..at], :failed)
    invariant (passes + failures > 0) == has_qualified_mark(skill, filed[..at])

    if not skill.judge_ids.has(card.author_id) { continue }
    verdict = card.verdict_on(skill) else continue

    // A board has many tallies, so this doesn't have `weight_of` search the earlier marks again.
    if passes + failures > 0 and has_filed(filed[..at], card.author_id) { continue }
    if verdict is :passed { passes += 1 } else { failures += 1 }
  }

  Tally { skill: skill.name, passes, failures }
}

// What one person said about a skill, if their mark counts.
pub fn counted_verdict(skill: Skill, filed: [Scorecard], person_id: Str) -> Verdict? {
  claim every verdict: Verdict {
    (result == verdict) == has_vote(skill, filed, person_id, verdict)
  }

  for at, card in filed {
    if card.author_id != person_id { continue }
    verdict = card.verdict_on(skill) else continue
    if weight_of(skill, filed[..at], person_id) is :counted { return verdict }
  }

  none
}

pub fn tallies(skills: [Skill], filed: [Scorecard]) -> List<Tally> {
  claim result.size == skills.size
  claim every at, skill in skills { result[at] == tally_of(skill, filed) }

  skills.map(skill => tally_of(skill, filed))
}

// Nobody can read how a skill stands, and then change that by filing again.
pub proof fn an_echo_changes_nothing(skill: Skill, filed: [Scorecard], at: Int) {
  require 0 <= at < filed.size

  spec seen = tally_of(skill, filed[..at])
  spec could_see = any card in filed[..at] { card.author_id == filed[at].author_id }
  claim if could_see and seen.standing() is not :untested {
    tally_of(skill, filed[..at + 1]) == seen
  }
}

// So a total never has two marks from one person for one candidate's skill.
pub proof fn nobody_counts_twice(skill: Skill, filed: [Scorecard], person_id: Str) {
  claim every verdict: Verdict {
    if has_vote(skill, filed, person_id, verdict) { not would_count(skill, filed, person_id) }
  }
}

// ## For the claims
// These use none of the code's helpers, or a slip in one would change the claims too.

pub spec fn is_about(mark: Mark, skill: Skill) -> Bool {
  unicode.name_key(mark.skill) == unicode.name_key(skill.name)
}

spec fn has_qualified_mark(skill: Skill, filed: [Scorecard]) -> Bool {
  opaque

  any card in filed {
    skill.judge_ids.has(card.author_id) and any mark in card.marks { is_about(mark, skill) }
  }
}

pub spec fn would_count(skill: Skill, earlier: [Scorecard], person_id: Str) -> Bool {
  had_filed = any card in earlier { card.author_id == person_id }
  skill.judge_ids.has(person_id) and not (had_filed and has_qualified_mark(skill, earlier))
}

// A scorecard has one vote. It can't be saved with a second mark for the same skill.
pub spec fn votes(skill: Skill, filed: [Scorecard], verdict: Verdict) -> Int {
  card = filed.last() else return 0
  earlier = filed[..filed.size - 1]
  is_vote = would_count(skill, earlier, card.author_id)
    and card.marks.first_where(mark => is_about(mark, skill))?.verdict == verdict
  votes(skill, earlier, verdict) + if is_vote { 1 } else { 0 }
}

// Whether one of those votes is this person's.
pub spec fn has_vote(skill: Skill, filed: [Scorecard], person_id: Str, verdict: Verdict) -> Bool {
  opaque

  any at, card in filed {
    card.author_id == person_id
      and would_count(skill, filed[..at], person_id)
      and card.marks.first_where(mark => is_about(mark, skill))?.verdict == verdict
  }
}

spec fn was_said(filed: [Scorecard], skill: Skill, verdict: Verdict) -> Bool {
  any card in filed {
    skill.judge_ids.has(card.author_id)
      and any mark in card.marks { is_about(mark, skill) and mark.verdict == verdict }
  }
}
