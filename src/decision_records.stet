// What an offer or a decline rested on. A job can change afterward, but its record doesn't.
import unicode
import ../share/job_details { Skill, SkillKey }
import ../share/tally { Tally }
import ./coverage
import ./records { RecordedMark, RecordedSkill, Scorecard }

pub fn record_of(skills: [Skill], filed: [Scorecard]) -> List<RecordedSkill> {
  claim result.size == skills.size
  claim every at, skill in skills {
    result[at].tally == coverage.tally_of(skill, filed)
      and result[at].marks == true_marks(skill, filed)
  }

  skills.map(skill => RecordedSkill {
    tally: coverage.tally_of(skill, filed),
    marks: marks_for(skill, filed),
  })
}

fn marks_for(skill: Skill, filed: [Scorecard]) -> List<RecordedMark> {
  claim result == true_marks(skill, filed)

  var marks = List<RecordedMark>()
  for at, card in filed {
    verdict = card.verdict_on(skill) else continue
    is_counted = coverage.weight_of(skill, filed[..at], card.author_id) is :counted
    marks.push(RecordedMark { author_id: card.author_id, verdict, is_counted })
  }

  marks
}

// Every mark for the skill, oldest first. This uses none of the code's helpers.
spec fn true_marks(skill: Skill, filed: [Scorecard]) -> [RecordedMark] {
  card = filed.last() else return []
  earlier = filed[..filed.size - 1]
  mark = card.marks.first_where(it => coverage.is_about(it, skill))
    else return true_marks(skill, earlier)
  is_counted = coverage.would_count(skill, earlier, card.author_id)
  true_marks(skill, earlier)
    + [RecordedMark { author_id: card.author_id, verdict: mark.verdict, is_counted }]
}

// ## What has changed since

// How one skill differs from a record.
pub type Difference = added(now: Tally) | recounted(was: Tally, now: Tally) | dropped(was: Tally)

pub fn differences(recorded: [Tally], current: [Tally]) -> List<Difference> {
  // There are none exactly when the skills and their counts are the same, in whatever order.
  claim if lists_each_once(recorded) {
    result.is_empty() == (are_among(recorded, current) and are_among(current, recorded))
  }

  dropped = recorded.filter(was => not current.any(now => SkillKey(was.skill).matches(now.skill)))
  current.filter_map(now => difference(recorded, now)) + dropped.map(was => Difference.dropped(was))
}

fn difference(recorded: [Tally], now: Tally) -> Difference? {
  key = SkillKey(now.skill)
  was = recorded.first_where(it => key.matches(it.skill)) else return :added(now)
  if was.passes == now.passes and was.failures == now.failures {
    none
  } else {
    :recounted(was, now)
  }
}

// That's so of any record, since a job lists each skill once.
spec fn lists_each_once(tallies: [Tally]) -> Bool {
  every at, it in tallies {
    every earlier in 0..at {
      unicode.name_key(tallies[earlier].skill) != unicode.name_key(it.skill)
    }
  }
}

spec fn are_among(tallies: [Tally], others: [Tally]) -> Bool {
  every it in tallies {
    any other in others {
      unicode.name_key(it.skill) == unicode.name_key(other.skill)
        and it.passes == other.passes
        and it.failures == other.failures
    }
  }
}
