// Chooses who should follow up on a candidate's untested and disputed skills.
import ../share/job_details { Skill }
import ./coverage { would_count }
import ./records { Scorecard, has_filed }
import ./set_cover { Helper }

// Someone who can take an interview. `workload` is how many they've been asked for.
pub data Interviewer { id: Text, workload: Int }

// Returns the id of whoever should test each skill, or none where nobody can.
pub fn assign(skills: [Skill], filed: [Scorecard], available: [Interviewer]) -> List<Text?> {
  claim result.size == skills.size

  // Each person is available, and their mark would count. A skill is left without anyone only if
  // there's no such person.
  claim every at in 0..skills.size {
    if result[at] is some(id) {
      would_count(skills[at], filed, id) and any person in available { person.id == id }
    } else {
      every person in available { not would_count(skills[at], filed, person.id) }
    }
  }

  // No skill is judged by someone who has seen the marks, if one of the panel could judge it blind.
  claim every at in 0..skills.size {
    every seat in result {
      if result[at] is some(id) and has_filed(filed, id) and seat is some(other) {
        has_filed(filed, other) or not skills[at].judge_ids.has(other)
      }
    }
  }

  chosen = shortest_panel(skills, filed, available)
  skills.map(skill => pick(skill, filed, available, chosen))
}

fn eligible(skill: Skill, filed: [Scorecard], available: [Interviewer]) -> List<Interviewer> {
  voters = coverage.voters(skill, filed)
  available.filter(person => voters.has(person.id))
}

// If several of the panel could test a skill, it goes to one who hasn't seen the marks.
fn pick(
  skill: Skill,
  filed: [Scorecard],
  available: [Interviewer],
  chosen: [Interviewer],
) -> Text? {
  claim if result is some(id) {
    would_count(skill, filed, id)
      and any person in available { person.id == id and chosen.has(person) }
  } else {
    every person in available { not would_count(skill, filed, person.id) }
  }

  claim every person in available {
    if chosen.has(person) and skill.judge_ids.has(person.id) and not has_filed(filed, person.id) {
      result is some(id) and not has_filed(filed, id)
    }
  }

  able = eligible(skill, filed, available)
  if able.is_empty() { return none }
  seated = able.filter(person => chosen.has(person))
  best = seated.first_where(person => not has_filed(filed, person.id))
    else seated.first()
    else panic("a panel covers every skill that someone can test")
  best.id
}

fn shortest_panel(
  skills: [Skill],
  filed: [Scorecard],
  available: [Interviewer],
) -> List<Interviewer> {
  by_skill = skills.map(skill => eligible(skill, filed, available))
  helpers = available.map(person => {
    var bits: u16 = 0
    for at, able in by_skill {
      if able.has(person) { bits |= u16(1) << at }
    }

    Helper { skills: bits, has_seen_marks: has_filed(filed, person.id), workload: person.workload }
  })

  set_cover.smallest(helpers).map(at => available[at])
}
