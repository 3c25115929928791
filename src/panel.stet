// Chooses who should follow up on a candidate's untested and disputed skills. A colleague takes
// four forms on the way:
// - An `AvailableJudge` comes from follow_ups.stet, and says only how busy they are.
// - A `MatchedJudge` says which of these skills they could judge, for sharing.stet to share out.
// - A `PackedJudge` has the same skills as bits, for set_cover.stet's search for the fewest people.
// - A `ShownSeat` is what follow_ups.stet sends the page, with their name and their share.
import ../share/job_details { Skill, max_skills }
import ./coverage { would_count }
import ./records { Scorecard, has_filed }
import ./set_cover { PackedJudge }
import ./sharing { MatchedJudge, load }

// Someone who can take an interview. `workload` is how many they've been asked for, and `room` is
// how many more of this candidate's skills the job's limits let them be asked for.
pub data AvailableJudge { id: Text, workload: Int, room: Size = max_skills }

// Returns the id of whoever should test each skill, or none where nobody can.
pub fn assign(skills: [Skill], filed: [Scorecard], available: [AvailableJudge]) -> List<Text?> {
  proved require every one in available {
    every other in available { one.id != other.id or one.room == other.room }
  }

  claim result.size == skills.size
  claim every person in available { load(result, person.id) <= person.room }

  // Each person is available, and their mark would count. A skill is left without anyone only if
  // there's no such person with room left.
  claim every at in 0..skills.size {
    if result[at] is some(id) {
      would_count(skills[at], filed, id) and any person in available { person.id == id }
    } else {
      every person in available {
        not would_count(skills[at], filed, person.id) or load(result, person.id) >= person.room
      }
    }
  }

  // No skill is judged by someone who has seen the marks, if one of the panel has room to judge it
  // blind.
  claim every at in 0..skills.size {
    every other in available {
      if result[at] is some(id) and has_filed(filed, id) and result.has(other.id) {
        has_filed(filed, other.id)
          or not skills[at].judge_ids.has(other.id)
          or load(result, other.id) >= other.room
      }
    }
  }

  voters = skills.map(skill => coverage.voters(skill, filed))
  matched = available.map(person => MatchedJudge {
    id: person.id,
    can_take: voters.map(ids => ids.has(person.id)),
    room: person.room,
    has_seen_marks: has_filed(filed, person.id),
  })

  is_untested = skills.map(skill => not coverage.is_judged(skill, filed))
  chosen = shortest_panel(available, matched, is_untested)
  given = sharing.share(matched.filter(it => chosen.has(it.id)), is_untested)
  for at, holder in given {
    if holder is none and matched.any(it => it.can_take[at] and not it.is_full(given)) {
      panic("a panel covers every skill that someone has room to test")
    }
  }

  given
}

fn shortest_panel(
  available: [AvailableJudge],
  matched: [MatchedJudge],
  is_untested: [Bool],
) -> List<Text> {
  packed = List.filled_by(matched.size, at => PackedJudge {
    skills: as_bits(matched[at].can_take),
    has_seen_marks: matched[at].has_seen_marks,
    workload: available[at].workload,
    room: matched[at].room,
  })

  set_cover.smallest(packed, urgent: as_bits(is_untested)).map(at => matched[at].id)
}

fn as_bits(answers: [Bool]) -> u16 {
  var bits: u16 = 0
  for at, is_set in answers {
    if is_set { bits |= u16(1) << at }
  }

  bits
}
